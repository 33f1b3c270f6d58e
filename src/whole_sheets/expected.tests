// The tests in this folder compare all that the real main prints with text that they spell out.
// This file has the passages that every sheet shares. Nothing here may use the code that lays out
// or words a sheet, or a slip there would change both sides.
import server/scenarios { CommandResult, run_command }
import /src/main { with_tool }

// The passages that differ from sheet to sheet, with their line breaks.
pub data Expected {
  title: Text,
  rules: Text,
  has_splits: Bool = false,
  table: Text,  // Its rows, without the header.
  pattern: Text,
  coverage: Text,
  largest_small_part: Int? = none,
  list: Text? = none,  // What follows its key.
  example: Text = "",
}

pub fn expect_sheet(line: Str, expected: Expected) {
  with_tool(() => {
    expect run_command(line) == CommandResult { stdout: "{expected.text()}\n" }
  })
}

fn Expected.text(self) -> Text {
  """
    ============================================================
    {@title}
    ============================================================
    On your turn, pick one heap and make one move:
    {@rules}
    Whoever moves last wins.

    -- WHAT EACH HEAP IS WORTH ---------------------------------
    heap |  +0  +1  +2  +3  +4  +5  +6  +7  +8  +9
    -----+----------------------------------------
    {@table}

    {@pattern}
    {@coverage}

    -- HOW TO WIN ----------------------------------------------
    1. Look up each heap's value, and break it into different
       pieces from 1, 2, 4, 8, 16 and so on.
    2. Combine the values: cross out equal pieces in pairs, and
       add up what is left. That is the total. So 5 (4+1) and 6
       (4+2) combine to 3.
    3. If the total is 0, you lose against perfect play. Make
       any move you can, and hope.
    4. Otherwise pick a heap whose value has the total's largest
       piece. Combine its value with the total. That is your
       target.
    {if @list is some(rows) { @step_with_list(rows) } else { @step_with_search() }}

    -- EXAMPLE -------------------------------------------------
    {@example}
    """
}

fn Expected.step_with_search(self) -> Text {
  step = """
    5. Try that heap's moves until what you leave of it is worth
       the target. One always is. An empty heap is worth 0.
    """
  if not @has_splits { return step }

  with_splits = "{step} For\n   a split, combine the values of both parts."
  largest = @largest_small_part else return with_splits
  "{with_splits} The smaller\n   part never has to be above {largest}."
}

fn Expected.step_with_list(self, rows: Str) -> Text {
  split_key = " 0=2/5 says to take 2, and then split 5\noff the rest."
  """
    5. Find that heap in the list of moves below, and make the
       move that it gives for your target.

    -- WHICH MOVE TO MAKE --------------------------------------
    Each row is a heap, with a move for each target. For a
    target of 0, 0=2 says to take 2 matches, and 0=all says to
    take the whole heap.{if @has_splits { split_key } else { "" }}
    {rows}
    """
}
