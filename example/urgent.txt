# Live tickets that nobody has marked as minor, and that are unassigned or getting old.
(status = "new" or status = "open")
  and not priority < 3
  and (assignee is blank or age_days >= 7 and age_days < 14 or age_days > 10)
