# Only the assignee is ever blank, and a new ticket has none.
status in ("new", "open", "closed") and queue is not blank
  and customer is not blank and (status != "new" or assignee is blank)
