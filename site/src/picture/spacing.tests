// Where spans that are 10 wide end up, on a line that's 40 long.
fn starts(lefts: [Int]) -> List<Int> { spread(lefts.map(left => Span { left, width: 10 }), 0, 40) }

expect starts([]) == []
expect starts([0, 10, 30]) == [0, 10, 30]
expect starts([12, 16]) == [9, 19]
expect starts([-5, 2]) == [0, 10]
expect starts([28, 35]) == [20, 30]
expect starts([15, 15, 15, 15, 15]) == [0, 10, 20, 30, 40]
