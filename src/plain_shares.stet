// The rule that shares.stet applies in SQL, written plainly for one match. A proof can't see into
// SQL, so the rule is proved here, and the tests hold the server to the same answers. The server
// mustn't use this file, or one slip would change both.

// One claim's line on the match. Money is in cents.
pub data Asked { amount: Size, paid: Size, is_written_off: Bool } where paid <= amount

pub data Split { paid: Int, open: Int, written_off: Int, cleared: Int }
pub data Shares { lines: List<Split>, unclaimed: Int }

spec fn unpaid(lines: [Asked]) -> Int { lines.sum(line => line.amount - line.paid) }

// `lines` are in the order that their claims were entered.
pub fn share_out(missing: Size, lines: [Asked]) -> Shares {
  claim result.lines.size == lines.size

  // Every missing cent is in exactly one place.
  claim result.unclaimed + result.lines.sum(split => split.open + split.written_off) == missing

  // Only what no line is asking for can be claimed again.
  claim result.unclaimed == max(missing - unpaid(lines), 0)

  // A line's parts add up, and none is negative.
  claim every at, split in result.lines {
    split.paid + split.open + split.written_off + split.cleared == lines[at].amount
      and split.paid == lines[at].paid
      and min(min(split.open, split.written_off), split.cleared) >= 0
  }

  // A line gets what the earlier ones leave, and a write-off only changes what that's called.
  claim every at, split in result.lines {
    split.open + split.written_off
        == min(lines[at].amount - lines[at].paid, max(missing - unpaid(lines[..at]), 0))
      and if lines[at].is_written_off { split.open == 0 } else { split.written_off == 0 }
  }

  var left: Int = missing, splits = List<Split>()
  for at, line in lines {
    invariant left == max(missing - unpaid(lines[..at]), 0)
    invariant splits.sum(split => split.open + split.written_off) == missing - left

    share = min(line.amount - line.paid, left)
    left -= share
    splits.push(Split {
      paid: line.paid,
      open: if line.is_written_off { 0 } else { share },
      written_off: if line.is_written_off { share } else { 0 },
      cleared: line.amount - line.paid - share,
    })
  }

  Shares { lines: splits, unclaimed: left }
}
