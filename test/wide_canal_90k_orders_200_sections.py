#!/usr/bin/env python3
"""Moves a gate, offers makeups and records a breach, among 90,000 orders along 200 sections."""
from support.server import running_server
from support.wide_canal import check_wide_canal

with running_server():
    check_wide_canal(depth=200, days=40)
