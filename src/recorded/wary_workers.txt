rollback  tick 28: worker 1 gets job 1 at b for time 8, undoes 1 event, sends 1 cancellation
rollback  tick 31: worker 0 gets job 1 at a for time 9, undoes 1 event, sends 1 cancellation
rollback  tick 32: worker 0 gets a cancellation of job 0 at a for time 10, undoes 2 events, sends 2 cancellations
dropped   tick 33: worker 1 gets job 0 at b for time 11, whose cancellation came first
dropped   tick 36: worker 1 gets job 0 at b for time 12, whose cancellation came first
rollback  tick 43: worker 1 gets job 1 at b for time 10, undoes 1 event, sends 1 cancellation
rollback  tick 47: worker 0 gets job 1 at a for time 11, undoes 2 events, sends 2 cancellations
rollback  tick 48: worker 0 gets a cancellation of job 0 at a for time 12, undoes 3 events, sends 3 cancellations
rollback  tick 48: worker 1 gets job 0 at b for time 13, undoes 1 event, sends 1 cancellation
rollback  tick 50: worker 1 gets a cancellation of job 0 at b for time 13, undoes 4 events, sends 4 cancellations
rollback  tick 51: worker 0 gets a cancellation of job 0 at a for time 17, undoes 1 event, sends 1 cancellation
rollback  tick 52: worker 0 gets a cancellation of job 0 at a for time 15, undoes 1 event, sends 1 cancellation
dropped   tick 52: worker 0 gets job 0 at a for time 15, whose cancellation came first
rollback  tick 53: worker 1 gets job 0 at b for time 15, undoes 1 event, sends 1 cancellation
rollback  tick 53: worker 0 gets a cancellation of job 0 at a for time 14, undoes 2 events, sends 2 cancellations
rollback  tick 53: worker 1 gets a cancellation of job 0 at b for time 14, undoes 2 events, sends 2 cancellations
rollback  tick 53: worker 1 gets job 0 at b for time 13, undoes 1 event, sends 1 cancellation
rollback  tick 54: worker 0 gets job 1 at a for time 13, undoes 5 events, sends 5 cancellations
rollback  tick 55: worker 1 gets job 0 at b for time 16, undoes 2 events, sends 2 cancellations
rollback  tick 55: worker 1 gets a cancellation of job 0 at b for time 15, undoes 1 event, sends 1 cancellation
rollback  tick 55: worker 0 gets a cancellation of job 0 at a for time 16, undoes 6 events, sends 6 cancellations
rollback  tick 55: worker 0 gets a cancellation of job 0 at a for time 15, undoes 2 events, sends 2 cancellations
rollback  tick 56: worker 1 gets a cancellation of job 0 at b for time 16, undoes 5 events, sends 5 cancellations
rollback  tick 56: worker 1 gets job 1 at b for time 14, undoes 1 event, sends 1 cancellation
rollback  tick 57: worker 0 gets job 0 at a for time 14, undoes 7 events, sends 7 cancellations
dropped   tick 57: worker 0 gets job 0 at a for time 21, whose cancellation came first
rollback  tick 57: worker 1 gets a cancellation of job 0 at b for time 16, undoes 5 events, sends 5 cancellations
dropped   tick 57: worker 1 gets job 0 at b for time 19, whose cancellation came first
dropped   tick 58: worker 1 gets job 0 at b for time 17, whose cancellation came first
dropped   tick 58: worker 0 gets job 0 at a for time 21, whose cancellation came first
rollback  tick 58: worker 1 gets job 0 at b for time 20, undoes 1 event, sends 0 cancellations
rollback  tick 58: worker 1 gets a cancellation of job 0 at b for time 18, undoes 4 events, sends 4 cancellations
dropped   tick 58: worker 1 gets job 0 at b for time 18, whose cancellation came first
dropped   tick 58: worker 1 gets job 0 at b for time 19, whose cancellation came first
rollback  tick 58: worker 0 gets a cancellation of job 0 at a for time 17, undoes 5 events, sends 5 cancellations
dropped   tick 58: worker 1 gets job 0 at b for time 17, whose cancellation came first
rollback  tick 58: worker 0 gets a cancellation of job 0 at a for time 16, undoes 2 events, sends 2 cancellations
rollback  tick 59: worker 1 gets a cancellation of job 0 at b for time 16, undoes 7 events, sends 6 cancellations
rollback  tick 59: worker 0 gets job 0 at a for time 20, undoes 1 event, sends 1 cancellation
rollback  tick 59: worker 1 gets a cancellation of job 0 at b for time 15, undoes 1 event, sends 1 cancellation
dropped   tick 59: worker 1 gets job 0 at b for time 20, whose cancellation came first
dropped   tick 60: worker 0 gets job 0 at a for time 19, whose cancellation came first
dropped   tick 60: worker 0 gets job 0 at a for time 22, whose cancellation came first
rollback  tick 60: worker 1 gets job 0 at b for time 19, undoes 4 events, sends 2 cancellations
rollback  tick 60: worker 1 gets a cancellation of job 0 at b for time 17, undoes 3 events, sends 3 cancellations
rollback  tick 60: worker 0 gets job 0 at a for time 20, undoes 2 events, sends 1 cancellation
dropped   tick 60: worker 0 gets job 0 at a for time 17, whose cancellation came first
rollback  tick 60: worker 0 gets job 0 at a for time 18, undoes 3 events, sends 3 cancellations
rollback  tick 60: worker 0 gets a cancellation of job 0 at a for time 16, undoes 2 events, sends 2 cancellations
rollback  tick 61: worker 1 gets a cancellation of job 0 at b for time 18, undoes 7 events, sends 4 cancellations
rollback  tick 61: worker 0 gets job 0 at a for time 18, undoes 7 events, sends 4 cancellations
dropped   tick 61: worker 0 gets job 0 at a for time 18, whose cancellation came first
rollback  tick 61: worker 0 gets job 0 at a for time 17, undoes 1 event, sends 1 cancellation
dropped   tick 62: worker 0 gets job 0 at a for time 23, whose cancellation came first
rollback  tick 62: worker 1 gets a cancellation of job 0 at b for time 19, undoes 5 events, sends 4 cancellations
rollback  tick 62: worker 1 gets a cancellation of job 0 at b for time 17, undoes 2 events, sends 2 cancellations
dropped   tick 62: worker 1 gets job 0 at b for time 18, whose cancellation came first
rollback  tick 62: worker 0 gets job 0 at a for time 22, undoes 1 event, sends 0 cancellations
rollback  tick 62: worker 0 gets job 0 at a for time 20, undoes 3 events, sends 1 cancellation
rollback  tick 62: worker 0 gets a cancellation of job 0 at a for time 20, undoes 2 events, sends 2 cancellations
rollback  tick 62: worker 1 gets a cancellation of job 0 at b for time 14, undoes 2 events, sends 2 cancellations
rollback  tick 63: worker 0 gets job 0 at a for time 18, undoes 7 events, sends 4 cancellations
dropped   tick 63: worker 0 gets job 0 at a for time 23, whose cancellation came first
rollback  tick 63: worker 1 gets a cancellation of job 0 at b for time 23, undoes 2 events, sends 0 cancellations
rollback  tick 63: worker 1 gets a cancellation of job 0 at b for time 20, undoes 5 events, sends 3 cancellations
dropped   tick 63: worker 0 gets job 0 at a for time 19, whose cancellation came first
dropped   tick 63: worker 1 gets job 0 at b for time 22, whose cancellation came first
rollback  tick 64: worker 1 gets a cancellation of job 0 at b for time 21, undoes 8 events, sends 2 cancellations
rollback  tick 64: worker 0 gets job 0 at a for time 21, undoes 5 events, sends 0 cancellations
rollback  tick 64: worker 0 gets job 0 at a for time 20, undoes 2 events, sends 0 cancellations
rollback  tick 64: worker 0 gets a cancellation of job 0 at a for time 20, undoes 1 event, sends 1 cancellation
dropped   tick 64: worker 1 gets job 0 at b for time 23, whose cancellation came first
rollback  tick 64: worker 1 gets job 0 at b for time 20, undoes 1 event, sends 1 cancellation
rollback  tick 65: worker 0 gets job 0 at a for time 22, undoes 1 event, sends 0 cancellations
rollback  tick 65: worker 1 gets a cancellation of job 0 at b for time 23, undoes 2 events, sends 0 cancellations
rollback  tick 65: worker 0 gets a cancellation of job 0 at a for time 20, undoes 7 events, sends 3 cancellations
rollback  tick 65: worker 1 gets job 0 at b for time 20, undoes 4 events, sends 1 cancellation
rollback  tick 65: worker 0 gets job 1 at a for time 15, undoes 3 events, sends 3 cancellations
rollback  tick 66: worker 0 gets a cancellation of job 0 at a for time 22, undoes 2 events, sends 0 cancellations
dropped   tick 66: worker 0 gets job 0 at a for time 21, whose cancellation came first
rollback  tick 66: worker 0 gets job 0 at a for time 21, undoes 2 events, sends 0 cancellations
rollback  tick 66: worker 1 gets job 0 at b for time 19, undoes 9 events, sends 3 cancellations
rollback  tick 66: worker 0 gets a cancellation of job 0 at a for time 20, undoes 4 events, sends 3 cancellations
rollback  tick 66: worker 0 gets job 0 at a for time 17, undoes 1 event, sends 1 cancellation
rollback  tick 66: worker 0 gets a cancellation of job 0 at a for time 15, undoes 4 events, sends 4 cancellations
rollback  tick 67: worker 0 gets a cancellation of job 0 at a for time 22, undoes 3 events, sends 0 cancellations
rollback  tick 67: worker 0 gets a cancellation of job 0 at a for time 19, undoes 9 events, sends 4 cancellations
rollback  tick 67: worker 1 gets job 1 at b for time 16, undoes 7 events, sends 5 cancellations
dropped   tick 67: worker 1 gets job 0 at b for time 22, whose cancellation came first
rollback  tick 68: worker 1 gets job 0 at b for time 21, undoes 2 events, sends 0 cancellations
rollback  tick 68: worker 1 gets job 1 at b for time 17, undoes 6 events, sends 5 cancellations
dropped   tick 68: worker 1 gets job 0 at b for time 22, whose cancellation came first
dropped   tick 68: worker 1 gets job 0 at b for time 21, whose cancellation came first
rollback  tick 68: worker 0 gets job 0 at a for time 21, undoes 5 events, sends 0 cancellations
rollback  tick 68: worker 0 gets a cancellation of job 0 at a for time 21, undoes 1 event, sends 0 cancellations
dropped   tick 68: worker 1 gets job 0 at b for time 16, whose cancellation came first
dropped   tick 68: worker 1 gets job 0 at b for time 23, whose cancellation came first
dropped   tick 68: worker 0 gets job 0 at a for time 19, whose cancellation came first
dropped   tick 69: worker 1 gets job 0 at b for time 22, whose cancellation came first
rollback  tick 69: worker 0 gets a cancellation of job 0 at a for time 22, undoes 4 events, sends 0 cancellations
dropped   tick 69: worker 0 gets job 0 at a for time 23, whose cancellation came first
dropped   tick 69: worker 1 gets job 0 at b for time 23, whose cancellation came first
dropped   tick 69: worker 1 gets job 0 at b for time 22, whose cancellation came first
rollback  tick 69: worker 1 gets a cancellation of job 0 at b for time 20, undoes 5 events, sends 0 cancellations
rollback  tick 69: worker 1 gets a cancellation of job 0 at b for time 18, undoes 5 events, sends 2 cancellations
rollback  tick 69: worker 0 gets a cancellation of job 0 at a for time 20, undoes 4 events, sends 3 cancellations
rollback  tick 70: worker 1 gets a cancellation of job 0 at b for time 20, undoes 4 events, sends 0 cancellations
dropped   tick 70: worker 0 gets job 1 at a for time 16, whose cancellation came first
rollback  tick 70: worker 0 gets a cancellation of job 0 at a for time 22, undoes 1 event, sends 0 cancellations
rollback  tick 70: worker 1 gets a cancellation of job 0 at b for time 18, undoes 6 events, sends 3 cancellations
rollback  tick 70: worker 0 gets job 0 at a for time 20, undoes 3 events, sends 3 cancellations
rollback  tick 70: worker 1 gets job 0 at b for time 15, undoes 4 events, sends 4 cancellations
dropped   tick 70: worker 1 gets job 0 at b for time 20, whose cancellation came first
rollback  tick 71: worker 0 gets job 1 at a for time 18, undoes 8 events, sends 4 cancellations
rollback  tick 71: worker 0 gets a cancellation of job 0 at a for time 17, undoes 2 events, sends 2 cancellations
rollback  tick 71: worker 1 gets a cancellation of job 0 at b for time 16, undoes 12 events, sends 7 cancellations
dropped   tick 71: worker 1 gets job 0 at b for time 23, whose cancellation came first
rollback  tick 72: worker 0 gets job 0 at a for time 19, undoes 6 events, sends 2 cancellations
dropped   tick 72: worker 0 gets job 0 at a for time 23, whose cancellation came first
dropped   tick 72: worker 0 gets job 0 at a for time 21, whose cancellation came first
dropped   tick 72: worker 0 gets job 0 at a for time 22, whose cancellation came first
rollback  tick 72: worker 1 gets a cancellation of job 0 at b for time 21, undoes 4 events, sends 0 cancellations
dropped   tick 73: worker 0 gets job 0 at a for time 19, whose cancellation came first
rollback  tick 73: worker 1 gets job 0 at b for time 21, undoes 3 events, sends 0 cancellations
dropped   tick 73: worker 0 gets job 0 at a for time 22, whose cancellation came first
rollback  tick 73: worker 1 gets a cancellation of job 0 at b for time 18, undoes 8 events, sends 5 cancellations
rollback  tick 73: worker 0 gets a cancellation of job 1 at a for time 18, undoes 3 events, sends 3 cancellations
rollback  tick 73: worker 0 gets a cancellation of job 0 at a for time 17, undoes 2 events, sends 2 cancellations
dropped   tick 73: worker 1 gets job 0 at b for time 22, whose cancellation came first
rollback  tick 74: worker 0 gets job 0 at a for time 20, undoes 3 events, sends 0 cancellations
rollback  tick 74: worker 1 gets a cancellation of job 0 at b for time 20, undoes 6 events, sends 0 cancellations
dropped   tick 74: worker 1 gets job 0 at b for time 22, whose cancellation came first
rollback  tick 74: worker 1 gets job 0 at b for time 18, undoes 4 events, sends 4 cancellations
dropped   tick 74: worker 1 gets job 0 at b for time 19, whose cancellation came first
rollback  tick 74: worker 0 gets a cancellation of job 0 at a for time 20, undoes 1 event, sends 1 cancellation
rollback  tick 74: worker 0 gets a cancellation of job 0 at a for time 19, undoes 2 events, sends 2 cancellations
dropped   tick 75: worker 0 gets job 0 at a for time 23, whose cancellation came first
rollback  tick 75: worker 0 gets a cancellation of job 0 at a for time 23, undoes 2 events, sends 0 cancellations
rollback  tick 75: worker 1 gets a cancellation of job 0 at b for time 20, undoes 9 events, sends 0 cancellations
rollback  tick 75: worker 0 gets job 0 at a for time 21, undoes 1 event, sends 0 cancellations
rollback  tick 75: worker 0 gets a cancellation of job 0 at a for time 21, undoes 1 event, sends 1 cancellation
dropped   tick 75: worker 0 gets job 1 at a for time 18, whose cancellation came first
rollback  tick 75: worker 0 gets job 1 at a for time 19, undoes 2 events, sends 2 cancellations
dropped   tick 76: worker 1 gets job 0 at b for time 23, whose cancellation came first
rollback  tick 76: worker 0 gets a cancellation of job 0 at a for time 17, undoes 8 events, sends 5 cancellations
rollback  tick 76: worker 1 gets job 0 at b for time 18, undoes 11 events, sends 4 cancellations
rollback  tick 77: worker 1 gets a cancellation of job 0 at b for time 22, undoes 4 events, sends 0 cancellations
dropped   tick 77: worker 1 gets job 0 at b for time 22, whose cancellation came first
dropped   tick 77: worker 1 gets job 0 at b for time 22, whose cancellation came first
rollback  tick 77: worker 0 gets job 0 at a for time 21, undoes 1 event, sends 1 cancellation
dropped   tick 77: worker 0 gets job 0 at a for time 20, whose cancellation came first
rollback  tick 77: worker 1 gets a cancellation of job 0 at b for time 21, undoes 1 event, sends 0 cancellations
rollback  tick 77: worker 0 gets a cancellation of job 0 at a for time 21, undoes 1 event, sends 1 cancellation
rollback  tick 77: worker 0 gets a cancellation of job 0 at a for time 20, undoes 1 event, sends 1 cancellation
rollback  tick 78: worker 0 gets job 0 at a for time 21, undoes 3 events, sends 2 cancellations
dropped   tick 78: worker 0 gets job 0 at a for time 23, whose cancellation came first
dropped   tick 78: worker 0 gets job 0 at a for time 23, whose cancellation came first
dropped   tick 78: worker 0 gets job 0 at a for time 23, whose cancellation came first
rollback  tick 78: worker 1 gets job 0 at b for time 22, undoes 3 events, sends 0 cancellations
rollback  tick 78: worker 1 gets job 1 at b for time 18, undoes 5 events, sends 3 cancellations
rollback  tick 79: worker 1 gets a cancellation of job 0 at b for time 23, undoes 1 event, sends 0 cancellations
dropped   tick 79: worker 0 gets job 0 at a for time 22, whose cancellation came first
rollback  tick 79: worker 1 gets a cancellation of job 0 at b for time 19, undoes 10 events, sends 2 cancellations
rollback  tick 79: worker 0 gets a cancellation of job 0 at a for time 21, undoes 3 events, sends 2 cancellations
dropped   tick 79: worker 1 gets job 0 at b for time 21, whose cancellation came first
rollback  tick 80: worker 0 gets a cancellation of job 0 at a for time 22, undoes 1 event, sends 0 cancellations
rollback  tick 80: worker 1 gets a cancellation of job 0 at b for time 19, undoes 1 event, sends 1 cancellation
rollback  tick 81: worker 0 gets job 0 at a for time 20, undoes 2 events, sends 2 cancellations
rollback  tick 81: worker 1 gets job 0 at b for time 22, undoes 5 events, sends 0 cancellations
dropped   tick 81: worker 0 gets job 1 at a for time 19, whose cancellation came first
rollback  tick 81: worker 1 gets job 0 at b for time 20, undoes 2 events, sends 1 cancellation
dropped   tick 81: worker 1 gets job 0 at b for time 22, whose cancellation came first
rollback  tick 81: worker 1 gets a cancellation of job 0 at b for time 18, undoes 3 events, sends 3 cancellations
rollback  tick 82: worker 0 gets a cancellation of job 0 at a for time 23, undoes 1 event, sends 0 cancellations
rollback  tick 82: worker 0 gets a cancellation of job 0 at a for time 21, undoes 2 events, sends 1 cancellation
dropped   tick 82: worker 0 gets job 0 at a for time 22, whose cancellation came first
rollback  tick 82: worker 1 gets a cancellation of job 0 at b for time 18, undoes 1 event, sends 1 cancellation
rollback  tick 82: worker 0 gets a cancellation of job 0 at a for time 20, undoes 1 event, sends 1 cancellation
dropped   tick 83: worker 0 gets job 0 at a for time 22, whose cancellation came first
rollback  tick 83: worker 0 gets a cancellation of job 0 at a for time 23, undoes 1 event, sends 0 cancellations
dropped   tick 84: worker 1 gets job 0 at b for time 19, whose cancellation came first
dropped   tick 85: worker 1 gets job 0 at b for time 22, whose cancellation came first
rollback  tick 86: worker 0 gets a cancellation of job 0 at a for time 19, undoes 2 events, sends 2 cancellations
rollback  tick 88: worker 0 gets a cancellation of job 0 at a for time 19, undoes 2 events, sends 2 cancellations
dropped   tick 89: worker 1 gets job 0 at b for time 22, whose cancellation came first
dropped   tick 90: worker 1 gets job 0 at b for time 21, whose cancellation came first
dropped   tick 92: worker 0 gets job 0 at a for time 22, whose cancellation came first
dropped   tick 93: worker 1 gets job 0 at b for time 23, whose cancellation came first
dropped   tick 93: worker 0 gets job 0 at a for time 23, whose cancellation came first
rollback  tick 94: worker 0 gets a cancellation of job 1 at a for time 21, undoes 1 event, sends 1 cancellation
settled   tick 407: round 1, up to time 17
released  tick 603: worker 0 frees 17 saved states from before time 17
released  tick 604: worker 1 frees 17 saved states from before time 17
event     time 0: job 0 reaches a, waits 0, leaves for b at 1
event     time 0: job 1 reaches b, waits 0, leaves for a at 1
event     time 1: job 0 reaches b, waits 0, leaves for a at 2
event     time 1: job 1 reaches a, waits 0, leaves for b at 2
event     time 2: job 0 reaches a, waits 0, leaves for b at 3
event     time 2: job 1 reaches b, waits 0, leaves for a at 3
event     time 3: job 0 reaches b, waits 0, leaves for a at 4
event     time 3: job 1 reaches a, waits 0, leaves for b at 4
event     time 4: job 0 reaches a, waits 0, leaves for b at 5
event     time 4: job 1 reaches b, waits 0, leaves for a at 5
event     time 5: job 0 reaches b, waits 0, leaves for a at 6
event     time 5: job 1 reaches a, waits 0, leaves for b at 6
event     time 6: job 0 reaches a, waits 0, leaves for b at 7
event     time 6: job 1 reaches b, waits 0, leaves for a at 7
event     time 7: job 0 reaches b, waits 0, leaves for a at 8
event     time 7: job 1 reaches a, waits 0, leaves for b at 8
event     time 8: job 0 reaches a, waits 0, leaves for b at 9
event     time 8: job 1 reaches b, waits 0, leaves for a at 9
event     time 9: job 0 reaches b, waits 0, leaves for a at 10
event     time 9: job 1 reaches a, waits 0, leaves for b at 10
event     time 10: job 0 reaches a, waits 0, leaves for b at 11
event     time 10: job 1 reaches b, waits 0, leaves for a at 11
event     time 11: job 0 reaches b, waits 0, leaves for a at 12
event     time 11: job 1 reaches a, waits 0, leaves for b at 12
event     time 12: job 0 reaches a, waits 0, leaves for b at 13
event     time 12: job 1 reaches b, waits 0, leaves for a at 13
event     time 13: job 0 reaches b, waits 0, leaves for a at 14
event     time 13: job 1 reaches a, waits 0, leaves for b at 14
event     time 14: job 0 reaches a, waits 0, leaves for b at 15
event     time 14: job 1 reaches b, waits 0, leaves for a at 15
event     time 15: job 0 reaches b, waits 0, leaves for a at 16
event     time 15: job 1 reaches a, waits 0, leaves for b at 16
event     time 16: job 0 reaches a, waits 0, leaves for b at 17
event     time 16: job 1 reaches b, waits 0, leaves for a at 17
settled   tick 608: round 2, up to time 17
rollback  tick 627: worker 0 gets job 0 at a for time 20, undoes 2 events, sends 1 cancellation
rollback  tick 628: worker 1 gets a cancellation of job 1 at b for time 22, undoes 1 event, sends 1 cancellation
rollback  tick 630: worker 1 gets job 0 at b for time 21, undoes 1 event, sends 1 cancellation
rollback  tick 632: worker 0 gets a cancellation of job 1 at a for time 23, undoes 1 event, sends 0 cancellations
dropped   tick 633: worker 0 gets job 1 at a for time 23, whose cancellation came first
settled   tick 809: round 3, up to the end
released  tick 1001: worker 0 frees 7 saved states from before the end
released  tick 1001: worker 1 frees 7 saved states from before the end
event     time 17: job 0 reaches b, waits 0, leaves for a at 18
event     time 17: job 1 reaches a, waits 0, leaves for b at 18
event     time 18: job 0 reaches a, waits 0, leaves for b at 19
event     time 18: job 1 reaches b, waits 0, leaves for a at 19
event     time 19: job 0 reaches b, waits 0, leaves for a at 20
event     time 19: job 1 reaches a, waits 0, leaves for b at 20
event     time 20: job 0 reaches a, waits 0, leaves for b at 21
event     time 20: job 1 reaches b, waits 0, leaves for a at 21
event     time 21: job 0 reaches b, waits 0, leaves for a at 22
event     time 21: job 1 reaches a, waits 0, leaves for b at 22
event     time 22: job 0 reaches a, waits 0, leaves for b at 23
event     time 22: job 1 reaches b, waits 0, leaves for a at 23
event     time 23: job 0 reaches b, waits 0, leaves for a at 24
event     time 23: job 1 reaches a, waits 0, leaves for b at 24
total     ticks 1001, rounds 3, rollbacks 129
total     events run 470, undone 422, settled 48
total     states released 48, most held at once 57
total     packets sent 1248, lost 112, repeated 58
