// The example in README.md, which has to change whenever this does.
import server/scenarios { read_file }
import ../driver { escape, right }
import ./machine { dated, on_machine, open_window, press, screen }

const keys = [
  "sAda\rBen\rCy\r{escape}",
  "cHomework\t40\t1\r",
  "cTests\t60\r",
  "aHW 1\t10\r",
  "7\rm9\r",
  "aHW 2\t10\r",
  "9\r8\rx",
  "aTest 1\t50\t{right}\r",
  "42\r31\r48\r",
  "aTest 2\t50\r",
]

test "a first class goes from no file to its grades, a slip and a sheet" with scenarios {
  on_machine(() => {
    window = open_window("Algebra.json")
    press(window, keys.join(""), "Ada · Test 2:")
    expect screen(window).lines()[1..7] == [
      "          Homework ×… Tests ×60 ───          │",
      " Student   HW 1  HW 2 Test 1 Test 2          │ Grade      Needs         Dropped",
      "           /10   /10    /50    /50           │",
      " Ada        (7)    9     42      ·           │  86.40% B   96.0% for A  HW 1",
      " Ben        (M)    8     31      ·           │  69.20% D   64.7% for C  HW 1",
      " Cy          9    EX     48      ·           │  93.60% A  top letter",
    ]

    press(window, "p", "Wrote 3 slips")
    expect read_file("slips/{dated("Algebra")}/Ada.txt") == """
      Progress slip for Ada
      {dated("Algebra,")}

      Grade so far: 86.40% (B)
      Scoring 96.0% on each remaining assignment would reach A.

      Homework: 90.00% (weight 40, drops up to 1)
        HW 1     7 / 10  dropped, class average 53.33%
        HW 2     9 / 10

      Tests: 84.00% (weight 60)
        Test 1  42 / 50  class average 80.66%
        Test 2   - / 50  not graded yet

      Missing work counts as zero. Excused and ungraded work doesn't count.
      Letters begin at: A 90, B 80, C 70, D 60, F 0

      """

    press(window, "e", "Wrote {dated("Algebra")}.csv")
    expect read_file("{dated("Algebra")}.csv")
      == "\u{feff}Student,Homework: HW 1 /10,Homework: HW 2 /10,Tests: Test 1 /50,Tests: Test 2 /50,"
        + "Grade,Letter\r\n"
        + "Ada,7,9,42,,86.40%,B\r\n"
        + "Ben,M,8,31,,69.20%,D\r\n"
        + "Cy,9,EX,48,,93.60%,A\r\n"
  })
}
