
2305649217 6199 15 2 3327
