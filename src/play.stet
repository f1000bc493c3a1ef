// Which rules may fire at one point in a cluster's shaping.
import ./rule { Rule }

// Features are known by their positions in the font. `reached` is that of the last rule that fired,
// or the first if none has, and those before it are over. Shaping may be about to pass over more,
// but only if none of their rules in play matches, so no rule is too late on their account.
pub data Play { reached: Size, off: read Set<Size> }

pub fn Play.has(self, rule: Rule) -> Bool {
  claim result == is_in_play(rule, self)

  rule.feature >= @reached and not @off.has(rule.feature)
}

pub spec fn is_in_play(rule: Rule, play: Play) -> Bool {
  not (rule.feature < play.reached or play.off.has(rule.feature))
}
