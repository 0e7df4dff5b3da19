#!/usr/bin/env python3
"""Moves a gate, offers makeups and records a breach, among 310,000 orders along 50 sections."""
from district import running_server
from season import check_booked_canal

with running_server():
    check_booked_canal(depth=50, days=150)
