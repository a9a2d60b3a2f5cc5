import ./layouts { own_starting_nest }

pub fn row_of(count: Int) -> List<Int> { List.filled_by(count, at => place_in_row(at, count).x) }

expect row_of(1) == [466] and row_of(2) == [450, 482]
expect row_of(6) == [386, 418, 450, 482, 514, 546]
expect row_of(6) == own_starting_nest().twigs.map(twig => twig.pose.x)
expect row_of(8) == [354, 386, 418, 450, 482, 514, 546, 578]
expect row_of(9) == [354, 382, 410, 438, 466, 494, 522, 550, 578]
expect row_of(20) == List.filled_by(20, at => 342 + 13 * at)
