account,owner,balance
1001,Ada,19.99
9007199254740992,Grace,999999.99
9007199254740993,Edsger,250.10
