// The picture on each sign, in a box that's 180 wide and 190 high.
import ../point { Point, polar, ring }
import ../rules/signs { Sign }
import ./neon { Stroke, fine, tube }

pub type Pose = striding | stepping | stiff | sitting

// How the hawker appears while he's in a tube.
pub data Perch { center: Point, tilt: F64, pose: Pose }

pub data Frame { perch: Perch, strokes: List<Stroke> }

// The steady part runs off the knife switch, and each frame is one flashing tube.
pub data Art { steady: List<Stroke>, frames: [Frame; 2] }

fn frame(x: F64, y: F64, tilt: F64, pose: Pose, take strokes: List<Stroke>) -> Frame {
  Frame { perch: Perch { center: Point(x, y), tilt, pose }, strokes }
}

pub table of(sign: Sign) -> Art {
  :stall      => stall()
  :noodles    => noodles()
  :teapot     => teapot()
  :dentist    => dentist()
  :cobbler    => cobbler()
  :fishmonger => fishmonger()
  :umbrellas  => umbrellas()
  :toaster    => toaster()
  :pawnshop   => pawnshop()
  :laundry    => laundry()
  :gym        => gym()
  :anchors    => anchors()
  :conjurer   => conjurer()
  :clocks     => clocks()
  :florist    => florist()
  :trombones  => trombones()
  :magnets    => magnets()
  :arrow      => arrow()
  :bus        => bus()
}

fn stall() -> Art {
  Art {
    steady: [
      tube(
        :red,
        "M18 88 L28 66 H76 L86 88 q-8.5 10 -17 0 q-8.5 10 -17 0 q-8.5 10 -17 0 q-8.5 10 -17 0",
      ),
      fine(
        :orange,
        "M26 96 V168 H36 M78 96 V168 H68 M26 144 H78 {ring(52, 174, 14)} {ring(52, 174, 2)}",
      ),
      fine(
        :white,
        "M32 140 q0 -16 10 -16 q10 0 10 16 q0 -16 10 -16 q10 0 10 16 M42 124 v5 M62 124 v5",
      ),
    ],
    frames: [
      frame(104, 157, 6, :striding, [fine(:cyan, "M42 118 q-6 -5 0 -9 t0 -9 M84 188 h34")]),
      frame(138, 155, 10, :stepping, [fine(:cyan, "M62 118 q6 -5 0 -9 t0 -9 M124 188 h34")]),
    ],
  }
}

fn noodles() -> Art {
  Art {
    steady: [
      tube(:red, "M8 140 H112 Q108 176 78 182 V188 H42 V182 Q12 176 8 140 Z"),
      fine(:cyan, "M28 154 l8 9 8 -9 8 9 8 -9 8 9 8 -9 8 9 8 -9"),
    ],
    frames: [
      frame(60, 110, 0, :sitting, [
        tube(:orange, "M54 122 L0 52 M54 108 L12 36"),
        fine(:gold, "M18 136 q10 -18 22 0 M26 136 q3 -7 7 0 M84 136 q10 -18 20 0"),
      ]),
      frame(140, 52, -8, :stiff, [
        tube(:orange, "M134 60 L34 30 M134 50 L40 10"),
        fine(:gold, "M126 62 C122 105 62 96 58 136 M134 84 C126 116 78 106 74 136"),
        fine(:gold, "M148 84 C144 124 94 114 90 136"),
      ]),
    ],
  }
}

fn teapot() -> Art {
  pot = "M36 76 H84 Q104 94 98 118 Q94 134 80 138 H40 Q26 134 22 118 Q16 94 36 76 Z "
    + "M98 102 Q112 102 116 80 H126 Q122 118 95 126 M24 90 Q0 84 2 106 Q4 124 24 122"
  flower = "{ring(60, 102, 5)} {ring(52, 111, 5)} {ring(68, 111, 5)} {ring(60, 120, 5)}"
  tipped = "translate(8 -44) rotate(40 60 110)"
  Art {
    steady: [
      fine(:orange, "M26 148 H94 M34 148 l-6 40 M86 148 l6 40"),
      fine(:red, "M49 184 q-9 -10 2 -26 q8 14 -2 26 M69 184 q-9 -10 2 -26 q8 14 -2 26"),
      tube(:cyan, "M130 160 H182 Q180 184 156 184 Q132 184 130 160 M124 189 H188"),
    ],
    frames: [
      frame(58, 54, 0, :sitting, [tube(:green, pot), fine(:pink, flower)]),
      frame(166, 112, 150, :stiff, [
        tube(:green, pot, tipped),
        fine(:pink, flower, tipped),
        fine(:gold, "M136 88 Q146 104 146 156 M140 84 Q154 102 154 156"),
      ]),
    ],
  }
}

fn dentist() -> Art {
  handle = "M14 88 H164 a5 5 0 0 1 0 10 H64 L54 95 H14 Z"
  bristles = "M18 86 v-13 m7 13 v-13 m7 13 v-13 m7 13 v-13 m7 13 v-13"
  (bent, flicked) = ("rotate(-26 92 98)", "rotate(44 124 90)")
  Art {
    steady: [
      tube(
        :white,
        "M112 114 Q100 100 84 106 Q68 116 76 140 Q80 152 82 172 Q86 192 96 186 Q102 162 112 160",
      ),
      tube(
        :white,
        "M112 114 Q124 100 140 106 Q156 116 148 140 Q144 152 142 172 Q138 192 128 186 Q122 162 112 160",
      ),
      fine(:pink, "M100 130 v3 M124 130 v3 M94 125 l9 -4 M130 125 l-9 -4 M104 147 q8 -8 16 0"),
    ],
    frames: [
      frame(16, 84, -26, :sitting, [tube(:pink, handle, bent), fine(:cyan, bristles, bent)]),
      frame(168, 34, 75, :stiff, [
        tube(:pink, handle, flicked),
        fine(:cyan, bristles, flicked),
        fine(:cyan, "M96 20 q18 -4 36 6 M104 36 q14 -2 26 4 {ring(118, 8, 3)} {ring(140, 58, 4)}"),
      ]),
    ],
  }
}

fn cobbler() -> Art {
  boot = "M42 30 V84 H38 V162 H60 V156 H128 Q130 140 116 136 Q92 132 78 118 V84 H74 V30 M42 84 H74"
  laces = "M68 96 h14 M68 106 h14 M72 120 l12 -6 M82 130 l9 -9 M44 50 h28 M44 66 h28"
  (resting, kicking) = ("rotate(14 58 30)", "rotate(-34 58 30)")
  Art {
    steady: [
      tube(:blue, "M28 2 V26 H88 V2 M28 14 H88"),
      fine(:green, "M6 186 H170 M130 186 l-4 -10 M138 186 v-13 M146 186 l4 -10"),
    ],
    frames: [
      frame(86, 122, 12, :sitting, [tube(:orange, boot, resting), fine(:gold, laces, resting)]),
      frame(160, 38, -34, :sitting, [
        tube(:orange, boot, kicking),
        fine(:gold, laces, kicking),
        fine(:red, "M146 74 l-8 -6 M180 68 l8 -8 M186 80 h9"),
      ]),
    ],
  }
}

fn fishmonger() -> Art {
  Art {
    steady: [
      tube(
        :blue,
        "M16 120 Q24 92 72 92 Q120 92 138 136 Q152 140 156 118 Q142 112 142 98 Q156 100 161 110",
      ),
      tube(:blue, "M161 110 Q166 100 180 98 Q180 114 168 120 Q164 174 92 174 Q74 174 62 170"),
      fine(:white, "{ring(76, 120, 4)} M90 146 q10 18 24 4"),
      fine(:green, "M4 186 q11 -9 22 0 t22 0 t22 0 t22 0 t22 0 t22 0 t22 0 t22 0"),
    ],
    frames: [
      frame(10, 146, 84, :stiff, [tube(:pink, "M16 120 L66 144 L14 172 Q40 178 62 170")]),
      frame(132, 30, 14, :sitting, [
        tube(:blue, "M16 120 Q12 142 66 144 M18 134 Q24 162 62 170"),
        tube(:cyan, "M90 86 Q92 62 70 62 M97 86 Q102 62 120 54 M104 88 Q118 66 142 72"),
        fine(:cyan, "{ring(60, 68, 2)} {ring(152, 78, 2)} {ring(94, 48, 2)}"),
      ]),
    ],
  }
}

fn umbrellas() -> Art {
  Art {
    steady: [
      tube(:blue, "M12 42 a11 11 0 0 1 2 -22 a16 16 0 0 1 30 -4 a13 13 0 1 1 8 26 Z"),
      fine(
        :cyan,
        "M16 52 l-3 9 M30 54 l-3 9 M44 52 l-3 9 M84 182 a42 6 0 1 0 84 0 a42 6 0 1 0 -84 0",
      ),
    ],
    frames: [
      frame(28, 150, 0, :stiff, [
        tube(:violet, "M62 72 L49 140 l13 -7 13 7 Z"),
        fine(:gold, "M62 60 V174 q0 11 9 11 q8 0 8 -9"),
      ]),
      frame(144, 100, -12, :stiff, [
        tube(
          :violet,
          "M78 54 Q86 10 130 10 Q174 10 182 54 q-13 -12 -26 0 q-13 -12 -26 0 q-13 -12 -26 0 q-13 -12 -26 0",
        ),
        fine(:pink, "M130 10 Q108 24 104 52 M130 10 Q152 24 156 52"),
        fine(:gold, "M130 2 V108 q0 10 -9 10 q-8 0 -8 -8"),
      ]),
    ],
  }
}

fn toaster() -> Art {
  Art {
    steady: [
      tube(
        :cyan,
        "M14 180 V136 Q14 118 34 118 H108 Q128 118 128 136 V180 Z M26 181 v7 M116 181 v7",
      ),
      fine(:pink, "{ring(102, 160, 8)} M102 160 l4 -5 M28 166 v-26 q0 -8 8 -8"),
      fine(:violet, "M130 176 q16 18 26 2 t14 -8 m0 -6 v12 h8 v-12 z"),
    ],
    frames: [
      frame(48, 96, 0, :sitting, [
        tube(:red, "M130 162 h14 M88 110 q-6 -6 0 -12 t0 -12 M104 110 q-6 -6 0 -12 t0 -12"),
      ]),
      frame(152, 40, 28, :stiff, [
        tube(:gold, "M70 72 V36 q-10 -20 22 -20 t22 20 V72 Z", "rotate(18 92 44)"),
        fine(:orange, "M82 52 l18 -14 M86 62 l18 -14 M62 108 l6 -22 M80 108 l5 -18"),
        tube(:red, "M130 134 h14"),
      ]),
    ],
  }
}

fn pawnshop() -> Art {
  Art {
    steady: [
      tube(:gold, "M86 96 L86 66 L104 78 H126 L144 66 V96 Q148 124 115 124 Q82 124 86 96"),
      tube(:gold, "M92 122 Q74 156 86 186 H146 Q158 156 138 122 M150 178 q26 0 20 -28"),
      fine(
        :pink,
        "M98 98 q5 -6 10 0 M122 98 q5 -6 10 0 M107 109 q4 5 8 -2 q4 7 8 2 M76 106 h16 M138 106 h16",
      ),
      fine(:red, "M96 128 q19 10 38 0 {ring(115, 160, 15)} M110 155 h10 v10 h-10 z"),
    ],
    frames: [
      frame(30, 120, 0, :sitting, [tube(:gold, "M84 138 L30 144 a10 10 0 0 0 2 20 L80 160")]),
      frame(142, 30, 100, :stiff, [
        tube(:gold, "M84 136 Q70 120 72 70 a10 10 0 0 0 -20 -2 Q46 136 80 158"),
        fine(:pink, "{ring(62, 72, 3)} M64 46 q14 -22 36 -24 M76 50 q10 -12 26 -14"),
      ]),
    ],
  }
}

fn laundry() -> Art {
  suds = "M90 80 a42 42 0 0 1 40 54 {ring(112, 112, 6)} {ring(104, 140, 4)} {ring(98, 96, 3)}"
  Art {
    steady: [
      tube(:blue, "M22 28 H158 V186 H22 Z M22 56 H158"),
      tube(:cyan, ring(90, 122, 54)),
      fine(:pink, "{ring(140, 42, 6)} {ring(120, 42, 6)} M34 42 h40"),
      fine(:red, "M60 2 h12 v14 h10 a4 4 0 0 1 0 9 h-22 z"),
    ],
    frames: [
      frame(68, 122, -24, :sitting, [fine(:violet, suds)]),
      frame(112, 120, 156, :sitting, [fine(:violet, suds, "rotate(180 90 122)")]),
    ],
  }
}

fn gym() -> Art {
  glove =
    "M0 -12 h10 q4 -10 20 -10 q22 0 22 20 q0 18 -18 18 q0 8 -10 8 q-12 0 -14 -12 h-10 z M10 -12 v24"
  aim = "translate(24 158) rotate(-45)"
  Art {
    steady: [
      tube(:green, "M4 150 L34 180 V188 H4 Z"),
      tube(:violet, "M100 174 h72 M108 160 v28 M116 164 v20 M164 160 v28 M156 164 v20"),
    ],
    frames: [
      frame(80, 84, 0, :sitting, [
        fine(:cyan, "M-6 0 l3 -10 4 20 4 -20 4 20 3 -10", aim),
        tube(:red, glove, "{aim} translate(12 0)"),
      ]),
      frame(162, 30, 58, :stiff, [
        fine(:cyan, "M-6 0 l10 -10 19 20 19 -20 19 20 19 -20 10 10", aim),
        tube(:red, glove, "{aim} translate(90 0)"),
        fine(:gold, "M112 44 l-4 -14 M100 48 l-12 -10 M138 70 l14 4 M134 82 l10 12"),
      ]),
    ],
  }
}

fn anchors() -> Art {
  anchor = "{ring(0, 6, 6)} M0 12 V76 M-16 22 H16 M-34 50 Q-28 76 0 76 Q28 76 34 50 "
    + "M-39 60 l5 -12 l10 8 M39 60 l-5 -12 l-10 8"
  (lowered, hoisted) = ("translate(62 98)", "translate(88 34) rotate(-38)")
  Art {
    steady: [
      tube(:orange, "M6 172 V8 H96 M6 44 L42 8 {ring(62, 18, 7)}"),
      fine(:blue, "M4 186 q11 -9 22 0 t22 0 t22 0 t22 0 t22 0 t22 0 t22 0 t22 0"),
      fine(:red, "M134 176 l7 -30 h14 l7 30 z M138 162 h20 M148 146 v-12 l12 4 l-12 4"),
    ],
    frames: [
      frame(82, 140, 0, :sitting, [
        fine(:gold, "M62 30 v8 m0 6 v8 m0 6 v8 m0 6 v8 m0 6 v8"),
        tube(:cyan, anchor, lowered),
      ]),
      frame(152, 42, 14, :sitting, [
        fine(:gold, "M70 23 l6 4 m5 3 l6 4"),
        tube(:cyan, anchor, hoisted),
        fine(:green, "M124 104 q-6 7 0 13 t0 13 M140 96 q6 7 0 13"),
        fine(:blue, "{ring(108, 122, 2)} {ring(156, 104, 2)} {ring(116, 146, 2)}"),
      ]),
    ],
  }
}

fn conjurer() -> Art {
  star = "m0 -8 l2 6 l6 2 l-6 2 l-2 6 l-2 -6 l-6 -2 l6 -2 z"
  Art {
    steady: [
      tube(
        :violet,
        "M14 130 a54 9 0 1 0 108 0 a54 9 0 1 0 -108 0 M34 138 L38 182 Q68 192 98 182 L102 138",
      ),
      fine(:red, "M36 150 Q68 160 100 150"),
    ],
    frames: [
      frame(28, 104, -8, :sitting, [
        tube(:cyan, "M170 184 L136 132"),
        tube(:white, "M133 127 l-7 -11"),
        fine(:gold, "M112 98 {star} M146 104 {star}"),
      ]),
      frame(144, 34, 38, :stiff, [
        tube(:white, "M50 124 Q40 106 52 94 Q44 72 62 64 H80 Q98 72 90 94 Q102 106 92 124"),
        tube(:white, "M60 64 Q40 20 54 12 Q70 18 70 62 M74 62 Q84 22 106 20 Q112 34 84 66"),
        fine(:pink, "M57 28 l7 26 M98 32 l-17 24 M63 79 v2 M79 79 v2 M67 88 h8 l-4 5 z"),
        fine(:pink, "M58 90 l-20 -3 M84 90 l20 -3"),
        fine(:gold, "M22 52 {star} M126 84 {star} M160 96 {star}"),
      ]),
    ],
  }
}

fn clocks() -> Art {
  Art {
    steady: [
      tube(:orange, "M8 46 L56 4 L104 46 M20 38 V112 H92 V38"),
      fine(:white, "{ring(56, 82, 22)} M56 66 V82 l10 7"),
      fine(:red, "M46 52 V38 a10 10 0 0 1 20 0 V52 Z"),
      fine(:green, "M84 114 V150 q-8 12 0 28 q8 -16 0 -28"),
    ],
    frames: [
      frame(18, 142, 14, :sitting, [tube(:gold, "M56 114 L40 166 {ring(36, 177, 11)}")]),
      frame(160, 94, 52, :stiff, [
        tube(:gold, "M56 114 L62 166 {ring(63, 177, 11)}"),
        fine(:cyan, "M68 44 l8 -8 l10 16 l10 -16 l10 16 l8 -8"),
        tube(
          :pink,
          "M112 30 L124 40 Q136 42 140 32 a10 10 0 1 1 18 6 Q156 60 136 60 Q116 58 112 30",
        ),
        fine(:gold, "M160 24 l14 -5 l-11 11 l13 4 l-16 2 M151 27 v1 M128 47 q8 7 16 0"),
      ]),
    ],
  }
}

fn florist() -> Art {
  var petals = ""
  for petal in 0..10 {
    angle = F64(petal * 36)
    (root, tip) = (polar(15, angle - 18.0), polar(46, angle))
    petals.add("M{root.svg()} Q{tip.svg()} {polar(15, angle + 18.0).svg()} ")
  }

  can = "M-18 -14 H16 V18 H-18 Z M16 10 L40 -12 M35 -17 l10 10 M-18 -8 q-16 0 -14 12 t14 8"
  head = "translate(112 74)"
  Art {
    steady: [
      tube(:orange, "M52 148 H112 V158 H52 Z M58 158 L64 188 H100 L106 158"),
      fine(:pink, "M150 188 V164 M140 146 q0 18 10 18 t10 -18 l-5 6 l-5 -7 l-5 7 z"),
    ],
    frames: [
      frame(70, 106, 0, :sitting, [
        tube(:green, "M82 146 V132 q-12 2 -16 -6 M82 136 q4 -12 18 -10 q-2 12 -18 10"),
        tube(:blue, can, "translate(30 30) rotate(40)"),
        fine(:cyan, "M66 56 l1 8 M76 54 l4 8 M84 48 l6 6 M88 68 l3 8 M98 62 l5 7"),
      ]),
      frame(148, 28, 22, :sitting, [
        tube(:blue, can, "translate(32 44)"),
        tube(:green, "M84 146 Q82 118 98 98 M84 128 Q60 130 54 108 Q78 106 84 128"),
        tube(:green, "M86 130 Q104 112 124 124 Q106 142 86 130"),
        tube(:gold, petals, head),
        fine(:orange, "{ring(0, 0, 14)} M-5 -4 v1 M5 -4 v1 M-5 6 h10", head),
      ]),
    ],
  }
}

fn trombones() -> Art {
  note = "{ring(0, 0, 4)} M4 0 V-20 q2 8 9 9"
  aim = "translate(14 150) rotate(-28)"
  Art {
    steady: [
      tube(:gold, "M56 8 H14 a17 17 0 0 1 0 -34 H52 Q72 -26 84 -10 V-52 Q72 -36 52 -34 H30", aim),
      fine(:orange, "M24 -26 V8 M56 22 H14 l-8 5 v-10 l8 5 M40 8 V22", aim),
      fine(
        :violet,
        "M44 164 V178 l-16 10 M44 178 l16 10 M100 170 H176 M100 178 H176 M100 186 H176",
      ),
    ],
    frames: [
      frame(106, 96, -20, :sitting, [
        tube(:cyan, "M58 8 H88 a7 7 0 0 1 0 14 H58 M66 8 V22", aim),
        fine(:pink, note, "translate(124 170)"),
      ]),
      frame(160, 46, 24, :stiff, [
        tube(:cyan, "M58 8 H160 a7 7 0 0 1 0 14 H58 M128 8 V22", aim),
        fine(:pink, note, "translate(154 186)"),
        fine(:red, "M80 66 l12 -18 M90 82 l20 -12 M64 54 l2 -20"),
        fine(:pink, note, "translate(104 34) rotate(24)"),
      ]),
    ],
  }
}

fn magnets() -> Art {
  horseshoe = "M-32 22 V0 a32 32 0 0 1 64 0 V22 H14 V0 a14 14 0 0 0 -28 0 V22 Z"
  hung = "translate(132 36) rotate(20)"
  Art {
    steady: [
      tube(:red, horseshoe, hung),
      tube(:white, "M-32 26 v10 h18 v-10 M14 26 v10 h18 v-10", hung),
      tube(
        :blue,
        "M4 142 H98 V154 Q76 158 76 170 Q76 178 90 180 V188 H34 V180 Q48 178 48 168 Q18 164 4 142",
      ),
    ],
    frames: [
      frame(48, 120, 0, :sitting, [
        fine(:orange, "M116 186 h22 m0 -4 v8 M148 184 l22 -6 m-1 -4 l2 8"),
        fine(:green, "M14 100 V62 M2 48 h26 v14 h-26 z"),
      ]),
      frame(112, 104, 196, :stiff, [
        fine(:gold, "M88 66 l-14 10 l8 4 l-16 14 M150 88 l4 16 l-8 -2 l2 20"),
        fine(:orange, "M170 116 l-6 22 m-4 -1 l8 2 M142 142 l2 22 m-4 0 h8"),
        fine(:green, "M14 100 V62 M2 48 h26 v14 h-26 z", "translate(30 -14) rotate(56 14 62)"),
      ]),
    ],
  }
}

fn arrow() -> Art {
  pointer = "M-24 -6 H2 V-16 L24 0 L2 16 V6 H-24 Z"
  Art {
    steady: [tube(:gold, "M90 14 L118 62 H62 Z M90 32 v12 M90 53 v1")],
    frames: [
      frame(64, 122, 30, :stiff, [tube(:red, pointer, "translate(112 90) rotate(35)")]),
      frame(72, 160, 180, :stiff, [tube(:red, pointer, "translate(122 140) rotate(90)")]),
    ],
  }
}

fn bus() -> Art {
  Art {
    steady: [
      tube(
        :cyan,
        "M6 172 H-12 V76 Q-12 58 6 58 H170 Q188 58 191 78 L197 130 V172 H176 M136 172 H46",
      ),
      tube(:pink, "{ring(26, 173, 15)} {ring(156, 173, 15)}"),
      fine(:blue, "M-2 72 h32 v56 h-32 z M156 72 h24 l6 56 h-30 z"),
      fine(:gold, ring(190, 150, 4)),
    ],
    frames: [
      frame(24, 27, 8, :striding, [
        fine(:pink, "M16 173 h20 M26 163 v20 M146 173 h20 M156 163 v20"),
        fine(:green, "M2 57 v-6 h54 v6"),
      ]),
      frame(64, 84, 180, :stiff, [
        fine(:pink, "M19 166 l14 14 m0 -14 l-14 14 M149 166 l14 14 m0 -14 l-14 14"),
        tube(:gold, "M40 72 H146 V128 H40 Z"),
      ]),
    ],
  }
}
