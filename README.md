# Irrigation orders and makeups

An irrigation district's HTTP service, on Postgres. It compares farmers' water orders with gate
readings, and schedules makeup runs where the canals have room.
