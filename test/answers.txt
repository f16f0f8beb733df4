100000 tasks: 63df1578e6b6ab6a after 6300254918742 ns
50 tasks: a59e4aa54e1a33f2 after 7329623605122 ns
new_queues: 136cf4b141d89520
alone: 41b46fac1b24b000
alone_napping: 854ab9705dec01c0
few_equal: 35269bbe73728320
few_equal_napping: baece832f95b72d9
some_equal: fd7449b1c1f3a6e0
some_equal_napping: 6acbb9aedfe6ccd6
many_equal: dc689d63ab2019e0
many_equal_napping: ef9c22178e95dc05
few_light: b554c0f0f9f21d8e
few_light_napping: b7a101aab4804012
some_light: 63834a82741de7cb
some_light_napping: b60ecd56c0e7d235
many_light: 8e6ccee867f7e7de
many_light_napping: 38e32db6b3926d84
some_hurried: af49e397a930566d
some_hurried_napping: d51a8ae26d7ea012
many_hurried: 60aa05d66332f199
many_hurried_napping: 41d8e8f4e9ccbe5f
