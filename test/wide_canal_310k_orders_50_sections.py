#!/usr/bin/env python3
"""Moves a gate, offers makeups and records a breach, among 310,000 orders along 50 sections."""
from support.server import running_server
from support.wide_canal import check_wide_canal

with running_server():
    check_wide_canal(depth=50, days=150)
