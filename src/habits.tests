import ./backlog { Errand }
import ./samples { east_grocer, groceries, street, west_grocer, west_pharmacy }
import ./trips { Outcome }

// The habits for the west grocer, the east grocer and a pharmacy, after visits to the first.
fn after(strengths: [Strength], outcomes: [Outcome]) -> List<Int> {
  shops = [west_grocer, east_grocer, west_pharmacy]
  var habits =
    Habits.new(List.filled_by(3, at => Habit { shop: shops[at], strength: strengths[at] }))
  for outcome in outcomes {
    errand = Errand { id: 0, shop_type: groceries, raised_week: 0 }
    visit = Visit { shop: west_grocer, errand, reason: :main_purpose, outcome }
    habits.remember(visit, street([], []).shops, Behavior {
      good_visit_gain: 100,
      wasted_visit_loss: 250,
    })
  }

  habits.list().map(habit => Int(habit.strength))
}

test "a good visit builds a habit, and fades those of rivals alone" {
  expect after([0, 800, 500], [:good]) == [100, 720, 500]
  expect after([-1000, -800, -500], [:good]) == [-800, -720, -500]
}

test "a wasted visit wears down its own shop's habit, even below zero" {
  expect after([1000, 800, 500], [:wasted]) == [500, 800, 500]
  expect after([0, 800, 500], [:wasted]) == [-250, 800, 500]
}

test "habits settle at the ends of their range" {
  expect after([0, 1000, 7], List.filled(100, Outcome.good)) == [1000, 0, 7]
  expect after([1000, 1000, 7], List.filled(100, Outcome.wasted)) == [-1000, 1000, 7]
}
