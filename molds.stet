// Shares a factory group's sole molds among shoe orders. This is all that other programs can use.

pub module

import time { Date }
import ./src/advance as advancing
import ./src/allowances { hides_no_shortage, keeps_to_the_allowances }
import ./src/audit
import ./src/consistency { is_consistent }
import ./src/plan as plans
import ./src/planner
import ./src/problem as problems
import ./src/progress { can_advance, credits_each_order }
import ./src/rules { keeps_the_rules, reports_each_change }

// What the planner supplies.
pub type Problem = problems.Problem
pub type Factory = problems.Factory
pub type TransferTime = problems.TransferTime
pub type Mold = problems.Mold
pub type Order = problems.Order
pub type PlannedTransfer = problems.PlannedTransfer
pub type Assortment = problems.Assortment
pub type Name = problems.Name
pub type Count = problems.Count
pub type PositiveCount = problems.PositiveCount
pub type Pairs = problems.Pairs
pub type Percentage = problems.Percentage

// What the planner gets back.
pub type Plan = plans.Plan
pub type Outcome = plans.Outcome
pub type Limit = plans.Limit
pub type Cause = plans.Cause
pub type Run = plans.Run
pub type Transfer = plans.Transfer
pub type CustomerTotal = plans.CustomerTotal

// What can be wrong with a problem, or with a plan.
pub type Mistake = problems.Mistake
pub type Breach = audit.Breach
pub type Refusal = advancing.Refusal

// Shares the molds among the orders. The same problem always gives the same plan.
pub fn make_plan(problem: Problem) -> Plan fails Mistake {
  claim succeeds == is_consistent(problem)
  claim if succeeds { keeps_the_rules(problem, result) }
  claim if succeeds { reports_each_change(problem, result) }
  claim if succeeds { keeps_to_the_allowances(problem, result) }
  claim if succeeds { hides_no_shortage(problem, result) }

  planner.make_plan(problem)
}

// Checks a plan, such as one that was changed by hand. Returns none if it can be carried out, and
// delivers what it promises.
pub fn find_breach(problem: Problem, plan: Plan) -> Breach? {
  claim if result is none { keeps_the_rules(problem, plan) }
  claim if is_consistent(problem) and keeps_the_rules(problem, plan) { result is none }

  audit.find_breach(problem, plan)
}

// The problem as it stands on the morning of `date`, if the plan was followed.
pub fn advance(problem: Problem, plan: Plan, date: Date) -> Problem fails Refusal {
  claim succeeds == can_advance(problem, plan, date)
  claim if succeeds { is_consistent(result) and result.start == date }
  claim if succeeds { credits_each_order(problem, plan, result.orders, date) }

  advancing.advance(problem, plan, date)
}
