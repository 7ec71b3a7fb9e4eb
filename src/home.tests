import ./helpers { plan_of }
import ./plan { legal_plans }

test "only the soldiers that are waiting are given their usual homes" {
  expect waiting_at_home(Plan {}, 5) == plan_of("ABCABC")
  expect waiting_at_home(plan_of("D--D--"), 5) == plan_of("-BC-BC")
  expect waiting_at_home(plan_of("D--D--"), 6) == plan_of("-BC-B-")
  expect waiting_at_home(plan_of("BAACCB"), 5) == Plan {}
}

test "staying home is always legal" {
  expect legal_plans(Branch {}, :player).has(plan_of("ABCABC"))
  expect legal_plans(Branch {}, :rival).has(plan_of("XYZXYZ"))
  expect legal_plans(Branch { level: 6 }, :player).has(plan_of("ABCAB-"))
  expect legal_plans(Branch { level: 1 }, :rival).has(plan_of("X-Z-YZ"))
}
