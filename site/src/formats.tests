expect [-5, 0, 9999, 61_000].map(clock_text) == ["0:00", "0:00", "0:09", "1:01"]
