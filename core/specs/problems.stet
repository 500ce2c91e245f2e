// Which problems an item should be reported for. The claims judge the code by these definitions, so
// keep the two apart.
part of problems

// Whether the problems are one list that's left with bad keys, or else every broken limit.
pub spec fn lists_problems(
  problems: [Problem],
  limits: [Limit],
  lists: [KeyedList],
  before: Value,
  after: Value,
) -> Bool {
  if is_well_keyed(after, lists) {
    lists_broken_limits(problems, limits, lists, before, after)
  } else {
    problems is [problem]
      and problem.reason is :bad_keys
      and has_bad_list(after, lists, problem.path)
  }
}

// Whether each problem is a limit that's broken at its path, and none of those is left out.
pub spec fn lists_broken_limits(
  problems: [Problem],
  limits: [Limit],
  lists: [KeyedList],
  before: Value,
  after: Value,
) -> Bool {
  (every problem in problems {
    any limit in limits {
      gives_rule_of(problem, limit) and limit.is_broken_at(problem.path, lists, before, after)
    }
  })
    and every limit in limits {
      every path: List<Text> {
        if limit.is_broken_at(path, lists, before, after) {
          any problem in problems {
            problem.path == path and gives_rule_like(problem, limit.rule)
          }
        }
      }
    }
}

// Whether each problem is a limit that's broken at its path, and no broken lock is left out.
pub spec fn lists_broken_locks(
  problems: [Problem],
  limits: [Limit],
  lists: [KeyedList],
  before: Value,
  after: Value,
) -> Bool {
  (every problem in problems { is_true_breach(problem, limits, lists, before, after) })
    and every limit in limits {
      every path: List<Text> {
        if limit.rule is :locked and limit.is_broken_at(path, lists, before, after) {
          any problem in problems {
            problem.path == path and gives_rule_like(problem, limit.rule)
          }
        }
      }
    }
}

spec fn is_true_breach(
  problem: Problem,
  limits: [Limit],
  lists: [KeyedList],
  before: Value,
  after: Value,
) -> Bool {
  any limit in limits {
    gives_rule_of(problem, limit) and limit.is_broken_at(problem.path, lists, before, after)
  }
}

spec fn gives_rule_of(problem: Problem, limit: Limit) -> Bool {
  problem.reason is :limit(rule) and identical(rule, limit.rule)
}

// Whether a problem gives this rule, or an equal one.
spec fn gives_rule_like(problem: Problem, rule: Rule) -> Bool {
  problem.reason is :limit(own) and (identical(own, rule) or own.is_like(rule))
}

// Whether no limit is broken at any path.
pub spec fn keeps_limits(before: Value, after: Value, limits: [Limit], lists: [KeyedList]) -> Bool {
  every limit in limits {
    every path: List<Text> {
      not limit.is_broken_at(path, lists, before, after)
        and limit.is_kept_at(path, lists, before, after)
    }
  }
}
