settled   tick 52: round 1, up to the end
released  tick 101: worker 0 frees 60 saved states from before the end
released  tick 101: worker 1 frees 60 saved states from before the end
event     time 0: job 0 reaches a, waits 0, leaves for b at 1
event     time 0: job 1 reaches a, waits 1, leaves for b at 2
event     time 0: job 2 reaches a, waits 2, leaves for b at 3
event     time 0: job 3 reaches a, waits 3, leaves for b at 4
event     time 0: job 4 reaches a, waits 4, leaves for b at 5
event     time 0: job 5 reaches a, waits 5, leaves for b at 6
event     time 0: job 6 reaches a, waits 6, leaves for b at 7
event     time 0: job 7 reaches a, waits 7, leaves for b at 8
event     time 0: job 8 reaches a, waits 8, leaves for b at 9
event     time 0: job 9 reaches a, waits 9, leaves for b at 10
event     time 0: job 10 reaches a, waits 10, leaves for b at 11
event     time 0: job 11 reaches a, waits 11, leaves for b at 12
event     time 0: job 12 reaches a, waits 12, leaves for b at 13
event     time 0: job 13 reaches a, waits 13, leaves for b at 14
event     time 0: job 14 reaches a, waits 14, leaves for b at 15
event     time 0: job 15 reaches a, waits 15, leaves for b at 16
event     time 0: job 16 reaches a, waits 16, leaves for b at 17
event     time 0: job 17 reaches a, waits 17, leaves for b at 18
event     time 0: job 18 reaches a, waits 18, leaves for b at 19
event     time 0: job 19 reaches a, waits 19, leaves for b at 20
event     time 0: job 20 reaches a, waits 20, leaves for b at 21
event     time 0: job 21 reaches a, waits 21, leaves for b at 22
event     time 0: job 22 reaches a, waits 22, leaves for b at 23
event     time 0: job 23 reaches a, waits 23, leaves for b at 24
event     time 0: job 24 reaches a, waits 24, leaves for b at 25
event     time 0: job 25 reaches a, waits 25, leaves for b at 26
event     time 0: job 26 reaches a, waits 26, leaves for b at 27
event     time 0: job 27 reaches a, waits 27, leaves for b at 28
event     time 0: job 28 reaches a, waits 28, leaves for b at 29
event     time 0: job 29 reaches a, waits 29, leaves for b at 30
event     time 0: job 30 reaches a, waits 30, leaves for b at 31
event     time 0: job 31 reaches a, waits 31, leaves for b at 32
event     time 0: job 32 reaches a, waits 32, leaves for b at 33
event     time 0: job 33 reaches a, waits 33, leaves for b at 34
event     time 0: job 34 reaches a, waits 34, leaves for b at 35
event     time 0: job 35 reaches a, waits 35, leaves for b at 36
event     time 0: job 36 reaches a, waits 36, leaves for b at 37
event     time 0: job 37 reaches a, waits 37, leaves for b at 38
event     time 0: job 38 reaches a, waits 38, leaves for b at 39
event     time 0: job 39 reaches a, waits 39, leaves for b at 40
event     time 0: job 40 reaches a, waits 40, leaves for b at 41
event     time 0: job 41 reaches a, waits 41, leaves for b at 42
event     time 0: job 42 reaches a, waits 42, leaves for b at 43
event     time 0: job 43 reaches a, waits 43, leaves for b at 44
event     time 0: job 44 reaches a, waits 44, leaves for b at 45
event     time 0: job 45 reaches a, waits 45, leaves for b at 46
event     time 0: job 46 reaches a, waits 46, leaves for b at 47
event     time 0: job 47 reaches a, waits 47, leaves for b at 48
event     time 0: job 48 reaches a, waits 48, leaves for b at 49
event     time 0: job 49 reaches a, waits 49, leaves for b at 50
event     time 0: job 50 reaches a, waits 50, leaves for b at 51
event     time 0: job 51 reaches a, waits 51, leaves for b at 52
event     time 0: job 52 reaches a, waits 52, leaves for b at 53
event     time 0: job 53 reaches a, waits 53, leaves for b at 54
event     time 0: job 54 reaches a, waits 54, leaves for b at 55
event     time 0: job 55 reaches a, waits 55, leaves for b at 56
event     time 0: job 56 reaches a, waits 56, leaves for b at 57
event     time 0: job 57 reaches a, waits 57, leaves for b at 58
event     time 0: job 58 reaches a, waits 58, leaves for b at 59
event     time 0: job 59 reaches a, waits 59, leaves for b at 60
event     time 1: job 0 reaches b, waits 0, leaves the model at 2
event     time 2: job 1 reaches b, waits 0, leaves the model at 3
event     time 3: job 2 reaches b, waits 0, leaves the model at 4
event     time 4: job 3 reaches b, waits 0, leaves the model at 5
event     time 5: job 4 reaches b, waits 0, leaves the model at 6
event     time 6: job 5 reaches b, waits 0, leaves the model at 7
event     time 7: job 6 reaches b, waits 0, leaves the model at 8
event     time 8: job 7 reaches b, waits 0, leaves the model at 9
event     time 9: job 8 reaches b, waits 0, leaves the model at 10
event     time 10: job 9 reaches b, waits 0, leaves the model at 11
event     time 11: job 10 reaches b, waits 0, leaves the model at 12
event     time 12: job 11 reaches b, waits 0, leaves the model at 13
event     time 13: job 12 reaches b, waits 0, leaves the model at 14
event     time 14: job 13 reaches b, waits 0, leaves the model at 15
event     time 15: job 14 reaches b, waits 0, leaves the model at 16
event     time 16: job 15 reaches b, waits 0, leaves the model at 17
event     time 17: job 16 reaches b, waits 0, leaves the model at 18
event     time 18: job 17 reaches b, waits 0, leaves the model at 19
event     time 19: job 18 reaches b, waits 0, leaves the model at 20
event     time 20: job 19 reaches b, waits 0, leaves the model at 21
event     time 21: job 20 reaches b, waits 0, leaves the model at 22
event     time 22: job 21 reaches b, waits 0, leaves the model at 23
event     time 23: job 22 reaches b, waits 0, leaves the model at 24
event     time 24: job 23 reaches b, waits 0, leaves the model at 25
event     time 25: job 24 reaches b, waits 0, leaves the model at 26
event     time 26: job 25 reaches b, waits 0, leaves the model at 27
event     time 27: job 26 reaches b, waits 0, leaves the model at 28
event     time 28: job 27 reaches b, waits 0, leaves the model at 29
event     time 29: job 28 reaches b, waits 0, leaves the model at 30
event     time 30: job 29 reaches b, waits 0, leaves the model at 31
event     time 31: job 30 reaches b, waits 0, leaves the model at 32
event     time 32: job 31 reaches b, waits 0, leaves the model at 33
event     time 33: job 32 reaches b, waits 0, leaves the model at 34
event     time 34: job 33 reaches b, waits 0, leaves the model at 35
event     time 35: job 34 reaches b, waits 0, leaves the model at 36
event     time 36: job 35 reaches b, waits 0, leaves the model at 37
event     time 37: job 36 reaches b, waits 0, leaves the model at 38
event     time 38: job 37 reaches b, waits 0, leaves the model at 39
event     time 39: job 38 reaches b, waits 0, leaves the model at 40
event     time 40: job 39 reaches b, waits 0, leaves the model at 41
event     time 41: job 40 reaches b, waits 0, leaves the model at 42
event     time 42: job 41 reaches b, waits 0, leaves the model at 43
event     time 43: job 42 reaches b, waits 0, leaves the model at 44
event     time 44: job 43 reaches b, waits 0, leaves the model at 45
event     time 45: job 44 reaches b, waits 0, leaves the model at 46
event     time 46: job 45 reaches b, waits 0, leaves the model at 47
event     time 47: job 46 reaches b, waits 0, leaves the model at 48
event     time 48: job 47 reaches b, waits 0, leaves the model at 49
event     time 49: job 48 reaches b, waits 0, leaves the model at 50
event     time 50: job 49 reaches b, waits 0, leaves the model at 51
event     time 51: job 50 reaches b, waits 0, leaves the model at 52
event     time 52: job 51 reaches b, waits 0, leaves the model at 53
event     time 53: job 52 reaches b, waits 0, leaves the model at 54
event     time 54: job 53 reaches b, waits 0, leaves the model at 55
event     time 55: job 54 reaches b, waits 0, leaves the model at 56
event     time 56: job 55 reaches b, waits 0, leaves the model at 57
event     time 57: job 56 reaches b, waits 0, leaves the model at 58
event     time 58: job 57 reaches b, waits 0, leaves the model at 59
event     time 59: job 58 reaches b, waits 0, leaves the model at 60
event     time 60: job 59 reaches b, waits 0, leaves the model at 61
total     ticks 101, rounds 1, rollbacks 0
total     events run 120, undone 0, settled 120
total     states released 120, most held at once 120
total     packets sent 583, lost 451, repeated 0
