// Mistyped lengths, and a tape that scatters.
import /src/assessment { assess }
import /src/samples { length, line }
import /src/site
import ./installers { Installer }

test "a typo on a cut corner is found, though scatter puts the blame on another line" {
  floor = [(0, 0), (20, -1670), (-3330, -1690), (-3350, 310), (-320, 310)]
  var installer = Installer.exact(floor, seed: each(0..3))
  installer.enter("AB 1671, BC 3349, CD 1961, DE 3032, AE 449, BE 2010, AD 3364, AC 3734, BD 3909")
  installer.expect_ready_soon()
}

test "a typo at the end of a narrow balcony is found" {
  floor = [(0, 0), (-20, 820), (-6040, 830), (-6050, -20)]
  var installer = Installer.exact(floor, seed: each(0..3))
  installer.enter("AB 888, BC 6018, CD 849, AD 6047, AC 6098, BD 6089")
  installer.expect_ready_soon()
}

test "a typo that only an open diagonal can show is found, with or without new marks" {
  floor = [(-12, 3677), (1270, 3688), (1287, 1289), (6274, 1277), (6335, -17), (-27, 15)]
  var installer = Installer.exact(floor, seed: each(0..3))
  installer.enter("AB 1285, BC 2400, CD 4983, DE 1295, EF 6364, AF 3660, AC 2018, BF 3894, CE 5211")
  installer.survey.site.direction = :clockwise
  installer.add_marks([(5591, 577), (5588, 395), (5970, 254), (5368, 528)])
  installer.enter("EG 952, DG 975, CG 4362, EH 850, GH 182, CH 4397, EI 456, GI 497, CI 4794")
  installer.enter("IJ 659, EJ 1109, DJ 1177")
  for name in "AD BD BE AE AG AH AI AJ BG BH BI BJ".words() { installer.enter("{name} blocked") }

  expect assess(installer.survey).task is :measure(lines) and lines.has(line("CF"))

  installer.obstacles.blocks_marks = each(false, true)
  installer.follow_to_end()
  expect not installer.survey.notebook.current().has(length("AC", 2018))
  if not installer.obstacles.blocks_marks { installer.expect_true_outline(slack: 5) }
}

test "a line that doesn't tell two shapes apart is still asked for, since it may show up a typo" {
  floor = [(0, 0), (5199, 0), (5199, 2570), (698, 2570), (698, 2520), (0, 2520)]
  var installer = Installer.exact(floor)
  installer.add_marks([(992, 385), (3583, 881), (345, 1918), (9, 453), (19, 452)])
  installer.add_marks([(3624, 1229), (7, 2010), (199, 1234), (920, 88), (1181, 736)])

  // J to M is truly 1557.
  installer.enter("BC 2570, DE 50, EF 698, BF 5778, CH 2337, BH 1841, EH 3318, CE 4501, DH 3343")
  installer.enter("AH 3690, BG 4224, GH 2638, AG 1064, DG 2205, FG 2355, CI 4898, BI 5219, GI 1664")
  installer.enter("HJ 3600, AK 452, GK 975, BL 1998, GL 2764, DL 3219, EM 858, IM 350, AM 2010")
  installer.enter("BM 5567, AN 1250, FN 1301, EN 1379, KN 802, GO 305, KO 972, AO 924, GP 399")
  installer.enter("NP 1101, CP 4417, JP 1205, JM 1530, LN 3425")
  open = "BN BO BP CN CO FL FO HM HO IL LO MN MO".words().map(name => line(name))
  installer.survey.site.blocked = installer.unmeasured().filter(it => not open.has(it))
  installer.finish()
  expect installer.diary.chalked.is_empty()
}

test "an L whose readings only scatter gets ready" {
  floor = [(0, 0), (-50, -1590), (-6710, -1650), (-6700, 2950), (-5100, 2940), (-5110, -10)]
  var installer = Installer.exact(floor, seed: each(0..3))
  installer.enter("AB 1591, BC 6663, CD 4598, DE 1598, EF 2952, AF 5112")
  installer.enter("BF 5299, AE blocked, AC 6910, DF 3358, CE 4861, CF 2291")
  installer.expect_ready_soon()
}

test "readings that only scatter don't lead to mark after mark" {
  floor = [(3486, 1189), (3114, 1565), (25, 1528), (-14, 6), (3511, 2)]
  var installer = Installer.exact(floor, seed: each(0..3))
  installer.enter("AB 528, BC 3088, CD 1523, DE 3524, AE 1185")
  installer.enter("BE 1614, AC 3509, BD 3497, CD 1520, DE 3525")
  installer.enter("AB 526, BD 3493, AE 1187, BE 1616, BC 3090, AC 3477, AC 3478, AD 3693")
  installer.chalk.roam = each(700, 3000)
  installer.expect_ready_soon()
}

test "lines that never read the same twice get a fresh start" {
  var installer = Installer(:quadrilateral, each(0..3))
  installer.tape.scatter = 200
  for _ in 0..6 {
    for each_line in site.all_lines(4) { installer.read(each_line) }
  }

  installer.tape.scatter = 0
  installer.finish()
  installer.expect_true_outline()
}
