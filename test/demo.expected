bid     500 shares at 10001 on NYSE, ARCA
offer   100 shares at 10002 on ARCA
market  Normal
left out BATS: its quote is 9xxxx ms old
left out EDGX: its quote is invalid
left out MEMX: it didn't answer in time
