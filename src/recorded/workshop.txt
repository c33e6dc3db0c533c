rollback  tick 8: worker 1 gets job 1 at paint for time 6, undoes 2 events, sends 0 cancellations
rollback  tick 9: worker 0 gets job 0 at saw for time 8, undoes 2 events, sends 2 cancellations
rollback  tick 12: worker 1 gets a cancellation of job 3 at paint for time 16, undoes 2 events, sends 1 cancellation
rollback  tick 13: worker 0 gets job 1 at saw for time 10, undoes 4 events, sends 2 cancellations
dropped   tick 14: worker 1 gets job 2 at paint for time 14, whose cancellation came first
rollback  tick 15: worker 0 gets a cancellation of job 3 at saw for time 19, undoes 1 event, sends 0 cancellations
rollback  tick 15: worker 1 gets job 3 at paint for time 16, undoes 1 event, sends 1 cancellation
rollback  tick 16: worker 1 gets a cancellation of job 3 at paint for time 16, undoes 3 events, sends 1 cancellation
rollback  tick 18: worker 1 gets job 2 at paint for time 14, undoes 1 event, sends 0 cancellations
rollback  tick 19: worker 0 gets a cancellation of job 3 at saw for time 19, undoes 2 events, sends 0 cancellations
rollback  tick 19: worker 1 gets job 2 at paint for time 14, undoes 4 events, sends 1 cancellation
settled   tick 20: round 1, up to time 3
rollback  tick 21: worker 0 gets a cancellation of job 3 at saw for time 19, undoes 1 event, sends 0 cancellations
rollback  tick 22: worker 0 gets job 2 at saw for time 17, undoes 1 event, sends 0 cancellations
released  tick 23: worker 0 frees 3 saved states from before time 3
rollback  tick 24: worker 1 gets a cancellation of job 2 at paint for time 14, undoes 5 events, sends 1 cancellation
released  tick 25: worker 1 frees 2 saved states from before time 3
rollback  tick 25: worker 0 gets job 2 at saw for time 17, undoes 1 event, sends 0 cancellations
event     time 0: job 0 reaches saw, waits 0, leaves for paint at 3
event     time 0: job 1 reaches saw, waits 3, leaves for paint at 6
event     time 0: job 2 reaches saw, waits 6, leaves for drill at 10
event     time 0: job 3 reaches paint, waits 0, leaves for inspect at 2
event     time 2: job 3 reaches inspect, waits 0, leaves for saw at 4
rollback  tick 28: worker 0 gets a cancellation of job 2 at saw for time 17, undoes 3 events, sends 0 cancellations
dropped   tick 30: worker 0 gets job 2 at saw for time 17, whose cancellation came first
settled   tick 36: round 2, up to time 14
released  tick 44: worker 0 frees 4 saved states from before time 14
released  tick 45: worker 1 frees 4 saved states from before time 14
event     time 3: job 0 reaches paint, waits 0, leaves for inspect at 6
event     time 4: job 3 reaches saw, waits 6, leaves for drill at 14
event     time 6: job 0 reaches inspect, waits 0, leaves for saw at 8
event     time 6: job 1 reaches paint, waits 0, leaves for inspect at 8
event     time 8: job 0 reaches saw, waits 6, leaves for drill at 18
event     time 8: job 1 reaches inspect, waits 0, leaves for saw at 10
event     time 10: job 1 reaches saw, waits 8, leaves for drill at 22
event     time 10: job 2 reaches drill, waits 0, leaves for paint at 14
settled   tick 48: round 3, up to the end
released  tick 53: worker 0 frees 3 saved states from before the end
released  tick 55: worker 1 frees 4 saved states from before the end
event     time 14: job 2 reaches paint, waits 0, leaves for inspect at 16
event     time 14: job 3 reaches drill, waits 0, leaves for paint at 16
event     time 16: job 2 reaches inspect, waits 0, leaves for saw at 17
event     time 16: job 3 reaches paint, waits 0, leaves for inspect at 19
event     time 17: job 2 reaches saw, waits 5, leaves for drill at 26
event     time 18: job 0 reaches drill, waits 0, leaves for paint at 21
event     time 19: job 3 reaches inspect, waits 0, leaves for saw at 20
total     ticks 55, rounds 3, rollbacks 15
total     events run 53, undone 33, settled 20
total     states released 20, most held at once 21
total     packets sent 88, lost 7, repeated 2
