import ./font_file
import ./shaping

test "a character is followed through a join, a split and the loss of a part" {
  font = font_file.parse("""
    letters l: a=a b=b c=c
    join all: l + l
    replace joined: [a b] -> a_b
    replace split:  [a_b] -> top middle bottom
    move    last:   [c] -> left over *
    remove  lost:   [middle]
    """)
  cluster = shaping.shape(font, "abc").clusters[0]
  expect fate(cluster.stage(1), 1) == Fate { glyphs: ["a_b"], removed_by: [] }
  expect fate(cluster.result, 1) == Fate { glyphs: ["top", "bottom"], removed_by: [3] }
  expect steps_changing(cluster, font.rules, 1) == [0, 1, 3]
  expect steps_changing(cluster, font.rules, 2) == [2]
}
