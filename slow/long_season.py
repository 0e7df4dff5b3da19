"""This is test/crowded_canal.py, with 310,000 orders along 200 sections."""
from district import running_server
from season import check_crowded_canal

with running_server():
    check_crowded_canal(depth=200, days=150)
