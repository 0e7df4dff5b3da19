"""This is test/crowded_canal.py, with 1,000,000 orders along 50 sections."""
from district import running_server
from season import check_crowded_canal

with running_server():
    check_crowded_canal(depth=50, days=495)
