US (A -> C): seek approval
  carton, font: "serif" -> "sans"
    Labels, row 1: document internally
  strip port, wall_mm: 1 -> 1.08
    affects measure glucose
    Hardware, row 2: seek approval
  Tests that no longer apply:
    Accuracy study, run on A (changed since: strip port)

EU (B -> C): notify
  carton, font: "serif" -> "sans"
    Changes, row 4: document internally
  strip port, wall_mm: 1.04 -> 1.08
    affects measure glucose
    Changes, row 1: document internally
  Changes, total of 2 or more (2 changes): notify
  Tests that no longer apply:
    Accuracy study, run on A (changed since: strip port)
    Drop test, run on B (changed since: strip port)

Japan (B -> C): ask a specialist, and at least notify
  carton, font: "serif" -> "sans"
    no row fits this change to a label part: ask a specialist
  strip port, wall_mm: 1.04 -> 1.08
    affects measure glucose
    Hardware, row 1: notify
  Tests that no longer apply:
    Accuracy study, run on A (changed since: strip port)
