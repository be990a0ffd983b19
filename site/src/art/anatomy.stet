// What each kind of animal looks like. It stands on y = 0, faces right, and is about 100 long.
import ../rules/species { Species }
import ./stage { Point }

// An SVG path, which is filled unless it has a line width.
pub data Piece { outline: Text, color: Text, line_width: F64? }

// The neck turns at the shoulder, and the head turns at the poll, which is between the ears.
pub data Anatomy {
  body: List<Piece>,
  neck: List<Piece>,
  head: List<Piece>,
  shoulder: Point,
  poll: Point,
  hind_hip: Point,
  fore_hip: Point,
  leg_color: Text,
  leg_width: F64,
}

fn fill(color: Str, outline: Str) -> Piece { Piece { outline, color, line_width: none } }

fn line(color: Str, width: F64, outline: Str) -> Piece {
  Piece { outline, color, line_width: width }
}

pub fn of(species: Species, is_calf: Bool) -> Anatomy {
  match species {
    :zebra => zebra(is_calf)
    :wildebeest => wildebeest(is_calf)
    :gazelle => gazelle(is_calf)
  }
}

fn zebra(is_calf: Bool) -> Anatomy {
  coat = "#fbf8f0"
  stripe = if is_calf { "#7d5230" } else { "#23201e" }
  Anatomy {
    body: [
      line(stripe, 3, "M-35-57Q-43-50-41-32"),
      fill(
        coat,
        "M-37-52C-36-65-24-67-12-63C0-61 10-63 20-65C32-64 35-52 32-43C30-35 20-33 10-33C0-31-12-33-18-35C-28-30-38-38-37-52Z",
      ),
      fill(
        stripe,
        "M-36-57Q-24-54-18-41Q-26-50-37-51ZM-37-46Q-28-45-22-37Q-29-41-35-41ZM-29-63Q-16-56-12-37Q-12-54-21-65Z",
      ),
      fill(
        stripe,
        "M-14-64Q-6-50-6-33Q-1-48-8-62ZM-3-62Q1-48 1-32Q7-48 3-62ZM8-63Q9-48 8-33Q15-48 13-63ZM17-64Q17-50 17-36Q23-50 22-64Z",
      ),
    ],
    neck: [
      line(stripe, 7, "M15-65Q23-81 36-87"),
      fill(coat, "M14-61Q23-79 36-86L44-74Q37-60 32-45Q20-46 14-61Z"),
      line(stripe, 2.8, "M18-66 31-52M23-73 35-60M29-79 38-68"),
    ],
    head: [
      fill(stripe, "M34-85Q31-94 35-98Q40-93 39-85Z"),
      fill(coat, "M33-83Q39-90 46-84L60-69Q61-61 53-62L41-68Q33-72 33-83Z"),
      fill(stripe, "M56-74 61-69Q62-60 53-61L49-64Z"),
      line(stripe, 1.8, "M39-86Q36-78 40-70M50-79 45-68"),
      line(stripe, 3, "M44-79h.1"),
    ],
    shoulder: Point { x: 22, y: -54 },
    poll: Point { x: 38, y: -80 },
    hind_hip: Point { x: -27, y: -42 },
    fore_hip: Point { x: 22, y: -42 },
    leg_color: "#efeae0",
    leg_width: 8,
  }
}

fn wildebeest(is_calf: Bool) -> Anatomy {
  coat = if is_calf { "#a67c4e" } else { "#565863" }
  mane = if is_calf { "#4d3822" } else { "#1f1e23" }
  var head: List<Piece> = [
    line(coat, 3.5, "M40-69 32-68"),
    fill(mane, "M38-68Q43-76 50-70Q57-60 60-49Q58-42 51-45L40-56Z"),
    line("#cfc8b8", 1.8, "M48-64h.1"),
  ]
  if not is_calf {
    head.push(line("#e6dfcc", 3, "M44-72Q31-72 37-84M47-72Q59-73 53-84"))
  }

  Anatomy {
    body: [
      line(mane, 4.5, "M-33-52Q-42-44-40-22"),
      fill(
        coat,
        "M-35-48C-34-58-24-59-12-60C0-62 8-72 18-71C32-68 35-52 31-41C28-32 18-31 8-32C0-32-10-36-17-36C-26-31-36-36-35-48Z",
      ),
      line("{mane}70", 1.8, "M-3-59Q0-50-2-42M4-63Q7-52 5-40M11-66Q14-54 12-41"),
    ],
    neck: [
      fill("#d8d0bc", "M28-44 31-35 34-41 37-36 39-44 43-41 44-56Z"),
      fill(coat, "M14-66Q30-76 44-70L45-56Q38-45 28-41Q14-48 14-66Z"),
      line(mane, 5, "M12-68Q27-77 40-71"),
    ],
    head,
    shoulder: Point { x: 20, y: -52 },
    poll: Point { x: 42, y: -66 },
    hind_hip: Point { x: -26, y: -42 },
    fore_hip: Point { x: 20, y: -42 },
    leg_color: if is_calf { "#8d673f" } else { "#474650" },
    leg_width: 7,
  }
}

fn gazelle(is_calf: Bool) -> Anatomy {
  coat = if is_calf { "#dc9448" } else { "#cb7026" }
  (pale, dark) = ("#fff8ea", "#2e2118")
  var head: List<Piece> = [
    fill(coat, "M23-72Q15-74 14-80Q22-80 26-74ZM22-71Q26-78 32-74L42-66Q42-62 38-63L26-65Z"),
    line(dark, 2.2, "M30-71h.1M41-65h.1"),
  ]
  if not is_calf {
    head.push(line(dark, 2, "M27-76Q21-86 23-95M30-76Q26-86 28-95"))
  }

  Anatomy {
    body: [
      line(dark, 3, "M-26-49-32-42"),
      fill(
        pale,
        "M-28-44C-27-54-16-53-6-51L14-52C25-51 25-38 18-33C8-29-6-31-13-34C-22-31-28-35-28-44Z",
      ),
      fill(
        coat,
        "M-23-51C-18-55-12-53-4-52L14-53C26-51 25-40 19-34L12-39-12-41-17-33Q-25-38-23-51Z",
      ),
      line(dark, 3.6, "M-11-41Q0-38 12-39"),
    ],
    neck: [fill(coat, "M10-50Q20-58 23-73L31-68Q27-54 22-41Q13-41 10-50Z")],
    head,
    shoulder: Point { x: 16, y: -45 },
    poll: Point { x: 26, y: -70 },
    hind_hip: Point { x: -19, y: -40 },
    fore_hip: Point { x: 16, y: -40 },
    leg_color: "#b5641f",
    leg_width: 4.8,
  }
}
