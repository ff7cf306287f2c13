test "every aim's stride is within a millimeter or so of where its heading points" {
  pace = Pace.all[each(0..Pace.all.size)]
  for heading in 0..360 {
    step = Aim { heading, pace }.velocity()
    (angle, length) = (F64(heading).to_radians(), F64(pace.stride))

    // A stride is rounded toward zero, from a sine that has four decimal places.
    expect (F64(step.x) - length * angle.sin()).abs() < 1.01
    expect (F64(step.y) + length * angle.cos()).abs() < 1.01
  }
}
