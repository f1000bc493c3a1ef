// The limit on a cluster's steps, and what's said of rules that need more.
import ./history { Step }
import ./rule { Rule }
import ./shaping_spec { is_busiest }

// The most steps that a cluster may take. The claims spell it out, so that they check it too.
pub const max_steps = 1000

// Refuses a font for a headline. It has the first cluster that needs too many steps, and the rule
// that fired most often in it.
pub data Runaway { cluster_index: Size, rule_name: Text, line: Int }

// This is terse so that it fits in the bottom line, after "Kept the old rules."
pub Runaway is Shown {
  fn text(self) -> Text {
    cluster = @cluster_index + 1
    "Cluster {cluster} tops {max_steps.with_commas()} steps: {@rule_name}, line {@line}"
  }
}

// Returns the rule that fires at the most steps, or the earliest of those that tie.
pub fn busiest_rule(rules: [Rule], steps: [Step]) -> Size {
  claim is_busiest(result, rules, steps)

  counts = List.filled_by(
    rules.size,
    rule_index => steps.count(it => it.winner().rule_index == rule_index),
  )
  counts.find_max_by(it => it) else panic("a rule has fired")
}
