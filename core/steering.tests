import ./balance { balance_of }
import ./choosing { choose_pairs }
import ./sets { matched_sets }
import ./study { Feature }
import ../tests/helpers/samples { column, sales_study, with_feature }

fn last_steering(study: Study) -> Steering {
  pool = Pool.new(study)
  balance = balance_of(study, matched_sets(choose_pairs(pool)))
  steering_of(pool, balance)[study.features.size - 1]
}

test "a target steers from the plain result's difference" {
  :steers(aim) = last_steering(sales_study(0.1)) else panic("sales has a target")
  expect aim.start.to_fixed(2) == "0.49" and aim.target == 0.1
}

test "nothing steers without a target, without pairs, or on a constant" {
  expect last_steering(sales_study(none)) == :no_target
  expect last_steering(sales_study(0.1, limit: 1.0)) == :nobody_matched

  floors = Feature { name: "floors", target: 0.1 }
  expect last_steering(with_feature(sales_study(none), floors, List.filled(5, 1.0))) == :constant
}

test "a copy steers only by a target of its own" {
  once = Study { ..sales_study(none), target: 0.1 }
  var twice = with_feature(once, Feature { name: "copy" }, column(once, 0))
  expect last_steering(twice) == :mere_copy

  twice.features[1].target = 0.1
  expect last_steering(twice) is :steers(_)
}
