The Baptism of the Lord, 10 January

First reading: Is 42,1-4.6-7
Responsorial: Ps. 29:1-2, 3ac-4, 3b and 9b-10
Second reading: Acts 10.34-38 or Phil 2:6-11
Gospel: Mt 3, 13-17

Bible study: I Cor 12:31–13:13; 15:1-11, 7.30 pm in the hall.
Next week: Jn 1:29-54; Jude 17, 20b-25
