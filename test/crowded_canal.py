#!/usr/bin/env python3
"""Sends each request that looks for room, among 90,000 orders that all bear on its answer."""
from district import running_server
from season import check_crowded_canal

with running_server():
    check_crowded_canal(depth=200, days=40)
