// What a report on a file of either kind concludes. With no plan, it shows the tightest choices.
pub table Verdict     | has_plan: Bool {
  cheapest            | true
  not_proved_cheapest | true   // The search stopped at its limit.
  close_rival         | true   // Floats can't settle whether a cheaper plan meets every target.
  out_of_reach        | false  // No choice of processes meets some gap's target.
  too_close_to_call   | false  // No gap is out of reach, but floats leave one in doubt.
}
