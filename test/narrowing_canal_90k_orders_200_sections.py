#!/usr/bin/env python3
"""Sends each request that looks for room, among 90,000 orders that all bear on its answer."""
from support.narrowing_canal import check_narrowing_canal
from support.server import running_server

with running_server():
    check_narrowing_canal(depth=200, days=40)
