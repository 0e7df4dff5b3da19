#!/usr/bin/env python3
"""An order at every gate of a large canal reaches its deadline in the same second."""
from support.deadlines import settle_together
from support.server import running_server

with running_server():
    settle_together()
