#!/usr/bin/env python3
"""Pins down the old module's format and meaning, which the command has to keep to."""

import pathlib
import sys
import unittest

sys.dont_write_bytecode = True
sys.path.insert(0, str(pathlib.Path(__file__).resolve().parent.parent / "legacy"))

from saved_filters import FilterError, dumps, loads, matches


class SavedFilters(unittest.TestCase):
    def test_stored_form(self):
        rows = [
            [("status", "in", ["new", "on hold"]), ("priority", ">=", [-3])],
            [("assignee", "is blank", []), ("customer", "!=", ["Zoë;a,b:%\n"])],
            [],
        ]
        stored = (
            b"FILTER/1 3\n"
            b"status:in:new,on%20hold;priority:ge:-3\n"
            b"assignee:blank;customer:ne:Zo%C3%AB%3Ba%2Cb%3A%25%0A\n"
            b"*\n"
        )
        self.assertEqual(dumps(rows), stored)
        self.assertEqual(loads(stored), rows)

    def test_a_ticket_has_to_meet_all_of_one_row(self):
        rows = [[("status", "=", ["open"]), ("priority", ">", [2])], [("replies", "<=", [0])]]
        self.assertTrue(matches(rows, {"status": "open", "priority": 3}))
        self.assertTrue(matches(rows, {"replies": 0}))
        self.assertFalse(matches(rows, {"status": "open", "priority": 2, "replies": 1}))
        self.assertTrue(matches(loads(b"FILTER/1 1\n*\n"), {}))
        self.assertFalse(matches(loads(b"FILTER/1 0\n"), {}))

    def test_no_comparison_holds_on_a_blank_field(self):
        for ticket in [{}, {"status": None}, {"status": ""}]:
            self.assertTrue(matches([[("status", "is blank", [])]], ticket))
            self.assertFalse(matches([[("status", "is not blank", [])]], ticket))
            for operator in ["=", "!=", "in", "not in"]:
                self.assertFalse(matches([[("status", operator, ["open"])]], ticket))
            self.assertFalse(matches([[("priority", "<", [1])]], ticket))

    def test_the_writer_refuses_what_the_format_cannot_hold(self):
        self.assertEqual(loads(dumps([[]] * 8)), [[]] * 8)
        self.assertRaises(FilterError, dumps, [[]] * 9)
        for term in [
            ("color", "=", ["red"]),
            ("status", "<", ["open"]),
            ("status", "=", [""]),
            ("status", "in", []),
            ("priority", "=", ["3"]),
            ("priority", "=", [2**63]),
        ]:
            self.assertRaises(FilterError, dumps, [[term]])

    def test_the_reader_refuses_a_damaged_filter(self):
        for stored in [
            b"",
            b"FILTER/1 2\n*\n",
            b"FILTER/1 1\npriority:ge:1",
            b"FILTER/1 1\npriority:ge:high\n",
            b"FILTER/1 1\nstatus:eq:%FF\n",
            b"FILTER/1 9\n" + b"*\n" * 9,
        ]:
            self.assertRaises(FilterError, loads, stored)


unittest.main()
