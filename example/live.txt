# Live tickets from real customers, that are with a person or with nobody.
not status = "closed" and not queue = "spam" and not assignee = "bot" and not customer = "Test"
