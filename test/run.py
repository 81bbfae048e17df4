#!/usr/bin/env python3
"""Tries the built relay on real sockets: the largest day, a kill, no-shows, remedies, HELD, a stop.

The test runner sets PROGRAM and PORT.
"""
import os
import socket
import subprocess
import time

PORT = int(os.environ["PORT"])
TOKEN = "a-token-for-the-script"


class Relay:
    """The built program, and a recruiter who has signed in to it."""

    def start(self):
        self.process = subprocess.Popen(
            [os.environ["PROGRAM"], "--listen", f"127.0.0.1:{PORT}"],
            env={**os.environ, "RECRUITER_TOKEN": TOKEN},
            stdout=subprocess.PIPE,
        )
        assert self.process.stdout.readline().startswith(b"listening"), "the relay didn't start"
        self.recruiter = Caller(f"RECRUITER {TOKEN}")

    def kill(self):
        self.process.kill()
        self.process.wait()

    def stop(self):
        self.process.terminate()
        assert self.process.wait(10) == 0, "the relay didn't stop cleanly"


class Caller:
    def __init__(self, greeting):
        self.socket = socket.create_connection(("127.0.0.1", PORT), timeout=60)
        self.lines = self.socket.makefile(encoding="utf-8")
        self.notices = []
        self.ask(greeting)

    def read(self):
        line = self.lines.readline()
        assert line, "the relay hung up"
        if line.startswith("* "):
            self.notices.append(line.split()[1:])
        return line.split()

    def ask(self, request):
        """Returns the words of the reply's rows, and then those of its last line."""
        self.send(request)
        return self.reply(request)

    def send(self, request):
        self.socket.sendall(f"{request}\n".encode())

    def reply(self, request):
        rows = []
        while (words := self.read())[0] != "OK":
            assert words[0] != "ERR", (request[:80], words)
            if words[0] == "-":
                rows.append(words[1:])
        return rows, words[1:]

    def wait_for(self, kind):
        while not (found := [notice for notice in self.notices if notice[0] == kind]):
            self.read()
        self.notices.clear()
        return found[0][1:]


def names(prefix, count):
    return [f"{prefix}{number}".ljust(32, "x") for number in range(count)]


def finishers_once(recruiter, is_settled):
    """Waits for a plan that `is_settled` accepts, and returns those whom it gets through."""
    deadline = time.monotonic() + 60
    while True:
        rows = recruiter.ask("STATUS")[0]
        outlooks = {row[1]: row[0] for row in rows if row[0] in ("ON_TRACK", "TIGHT", "UNLIKELY")}
        finishers = {name for name, outlook in outlooks.items() if outlook != "UNLIKELY"}
        if len(outlooks) == 50 and is_settled(finishers):
            return finishers
        assert time.monotonic() < deadline, f"the plan still gets through {sorted(finishers)}"
        time.sleep(0.05)


def begin_day_at_noon(recruiter):
    to_noon = 12 * 60 - int(time.time()) // 60 % (24 * 60)
    offset = f"{'-' if to_noon < 0 else '+'}{abs(to_noon) // 60:02}:{abs(to_noon) % 60:02}"
    recruiter.ask(f"DAY today {offset} 11:55")


def remedies_for(recruiter, candidate):
    began = time.monotonic()
    rows = recruiter.ask(f"REMEDY {candidate}")[0]
    assert time.monotonic() - began < 10, "REMEDY took too long"
    return [" ".join(row) for row in rows]


def list_largest_day(recruiter):
    """100 people with 20 breaks each, and 50 roles of 12 interviews that anyone may conduct."""
    interviewers, candidates, rounds = names("i", 50), names("c", 50), names("r", 12)
    passes = {}
    recruiter.ask("DAY today +00:00 now")
    for name in interviewers:
        passes[name] = recruiter.ask(f"INTERVIEWER {name} now +600 REST 0")[1][0]

    def add_interview(role, index):
        after = f"AFTER {','.join(rounds[:index // 2])}" if index > 1 else ""
        recruiter.ask(f"INTERVIEW {role} {rounds[index]} 30 BY {','.join(interviewers)} {after}")

    for name in candidates:
        add_interview(name, 0)
        passes[name] = recruiter.ask(f"CANDIDATE {name} {name} now +600 REST 0")[1][0]

    # Each change saves the whole day, so the breaks go in while that's still small.
    for name in passes:
        for index in range(20):
            recruiter.ask(f"BREAK {name} +{120 + 20 * index} 5")
    for name in candidates:
        for index in range(1, 12):
            add_interview(name, index)
    return interviewers, passes


def hold_every_interview(recruiter, interviewers, guests, deadline):
    """Each interviewer says hello and ends the conversation, until all 600 have taken place."""
    ended = []
    while len(ended) < 600:
        for row in recruiter.ask("STATUS")[0]:
            if row[0] == "PERSON" and row[1] in interviewers and row[5] == "CONNECTED":
                interviewer, candidate = row[1], row[6]
                guests[interviewer].ask(f"SAY {candidate} Hello")
                assert guests[candidate].wait_for("FROM") == [interviewer, "Hello"]
                guests[interviewer].ask(f"DONE {candidate}")
                ended.append((candidate, interviewer))
        assert time.monotonic() < deadline, f"only {len(ended)} interviews took place"
        time.sleep(0.05)
    assert len(set(ended)) == 600, "two people met twice"


def check_largest_day(relay):
    """The largest day is listed and played to its end, and survives a kill."""
    began = time.monotonic()
    recruiter = relay.recruiter
    interviewers, passes = list_largest_day(recruiter)
    print(f"listed the day after {time.monotonic() - began:.1f} s")

    hurried = names("c", 1)[0]
    recruiter.ask(f"EXPECT {hurried} now +330")
    remedies_for(recruiter, hurried)
    print(f"looked for remedies after {time.monotonic() - began:.1f} s")

    guests = {name: Caller(f"JOIN {key} +600") for name, key in passes.items()}
    print(f"dialed in after {time.monotonic() - began:.1f} s")

    hold_every_interview(recruiter, interviewers, guests, deadline=began + 300)
    print(f"held 600 interviews after {time.monotonic() - began:.1f} s")

    relay.kill()
    relay.start()
    rows = relay.recruiter.ask("STATUS")[0]
    assert sum(row[0] == "ENDED" for row in rows) == 600
    assert sum(row[-1] == "FINISHED" for row in rows) == 50
    relay.recruiter.ask("CLOSE")


def check_no_shows(relay):
    """100 people and 600 interviews, with room for about half. Ten who have places don't come."""
    recruiter = relay.recruiter
    begin_day_at_noon(recruiter)
    interviewers = names("i", 50)
    for name in interviewers:
        recruiter.ask(f"INTERVIEWER {name} 13:00 19:00 REST 0")
    for name in names("r", 12):
        recruiter.ask(f"INTERVIEW dev {name} 30 BY {','.join(interviewers[:25])}")
    for name in names("c", 50):
        recruiter.ask(f"CANDIDATE {name} dev 13:00 19:00 REST 0")

    had_places = finishers_once(recruiter, lambda finishers: len(finishers) >= 10)
    no_shows = set(sorted(had_places)[:10])
    for name in no_shows:
        recruiter.ask(f"EXPECT {name} 11:55 19:00")
    finishers = finishers_once(recruiter, lambda finishers: not finishers & no_shows)
    assert len(finishers) >= len(had_places), "a place was given up to nobody"
    recruiter.ask("CLOSE")


def check_remedies(relay):
    """100 people. Cara's remedy is plain, and Dan's search has more leads than there's time for."""
    recruiter = relay.recruiter
    begin_day_at_noon(recruiter)
    interviewers, rounds = names("i", 48), names("r", 12)
    for name in interviewers:
        recruiter.ask(f"INTERVIEWER {name} 13:00 19:00 REST 0")
    recruiter.ask("INTERVIEWER founder 13:00 13:25")
    ann_pass = recruiter.ask("INTERVIEWER ann now 19:00")[1][0]
    for name in rounds:
        recruiter.ask(f"INTERVIEW dev {name} 30 BY {','.join(interviewers[:25])}")
    recruiter.ask("INTERVIEW lead vision 30 BY founder")
    recruiter.ask("INTERVIEW ops intro 30 BY ann")
    for name in names("c", 47):
        recruiter.ask(f"CANDIDATE {name} dev 13:00 19:00 REST 0")
    recruiter.ask("CANDIDATE dan dev 13:00 18:45 REST 0")
    recruiter.ask("CANDIDATE cara lead 13:00 19:00")
    eve_pass = recruiter.ask("CANDIDATE eve ops now 19:00")[1][0]

    began = time.monotonic()
    recruiter.send("REMEDY dan")
    time.sleep(0.5)
    ann, eve = Caller(f"JOIN {ann_pass} 19:00"), Caller(f"JOIN {eve_pass} 19:00")
    ann.wait_for("CONNECTED")
    ann.ask("SAY eve Hello")
    assert eve.wait_for("FROM") == ["ann", "Hello"]
    talked = time.monotonic() - began
    recruiter.reply("REMEDY dan")
    answered = time.monotonic() - began
    assert answered < 10, "REMEDY took too long"
    assert talked < 4, "the search held up a conversation"
    has_heard = any(each[1] == "eve" and "CONNECTED" in each for each in recruiter.notices)
    assert has_heard or answered - talked < 1, "the search held up the recruiter's notices"

    # On so large a day, a trial can come upon a better plan that drops someone. It doesn't count.
    deadline = time.monotonic() + 60
    while "STAY founder 13:35" not in (rows := remedies_for(recruiter, "cara")):
        assert time.monotonic() < deadline, rows
    had_places = finishers_once(recruiter, lambda finishers: True)
    recruiter.ask("EXPECT founder 13:00 13:35")
    assert finishers_once(recruiter, lambda finishers: "cara" in finishers) > had_places
    print(f"talked after {talked:.1f} s of a search that took {answered:.1f} s")
    recruiter.ask("DONE eve ann")
    recruiter.ask("CLOSE")


def check_stay_for_two(relay):
    """100 people. Cara and the founder both leave too soon, and agree to stay in turn."""
    recruiter = relay.recruiter
    begin_day_at_noon(recruiter)
    interviewers = names("i", 49)
    for name in interviewers:
        recruiter.ask(f"INTERVIEWER {name} 13:00 23:00 REST 0")
    for name in names("r", 12):
        recruiter.ask(f"INTERVIEW dev {name} 30 BY {','.join(interviewers)}")
    for name in names("c", 49):
        recruiter.ask(f"CANDIDATE {name} dev 13:00 23:00 REST 0")
    founder_pass = recruiter.ask("INTERVIEWER founder now 12:25")[1][0]
    recruiter.ask("INTERVIEW lead vision 30 BY founder")
    cara_pass = recruiter.ask("CANDIDATE cara lead now 12:25")[1][0]
    founder, cara = Caller(f"JOIN {founder_pass} 12:25"), Caller(f"JOIN {cara_pass} 12:25")

    [row] = remedies_for(recruiter, "cara")
    assert row.startswith("STAY cara,founder "), row
    for guest in (founder, cara):
        guest.ask(f"LEAVING {row.split()[2]}")
    cara.wait_for("CONNECTED")
    finishers_once(recruiter, lambda finishers: len(finishers) == 50)
    recruiter.ask("DONE cara founder")
    recruiter.ask("CLOSE")


def check_records_and_stop(relay):
    """100 people and 600 interviews, which all took place elsewhere. Then a kill, and a stop."""
    recruiter = relay.recruiter
    begin_day_at_noon(recruiter)
    interviewers, rounds = names("i", 50), names("r", 12)
    for name in interviewers:
        recruiter.ask(f"INTERVIEWER {name} 13:00 19:00 REST 0")
    for index, name in enumerate(rounds):
        after = f"AFTER {','.join(rounds[:index])}" if index else ""
        recruiter.ask(f"INTERVIEW dev {name} 30 BY {','.join(interviewers)} {after}")
    for name in names("c", 50):
        recruiter.ask(f"CANDIDATE {name} dev 13:00 19:00 REST 0")
    for interviewer, interview in zip(interviewers, rounds):
        for name in names("c", 50):
            recruiter.ask(f"HELD {name} {interviewer} {interview}")

    relay.kill()
    relay.start()
    rows = relay.recruiter.ask("STATUS")[0]
    assert sum(row[0] == "HELD" for row in rows) == 600
    assert sum(row[-1] == "FINISHED" for row in rows) == 50
    assert relay.recruiter.ask("PLAN")[0] == []
    relay.stop()


def main():
    """Each check lists its own day and closes it, apart from the last, which stops the relay."""
    relay = Relay()
    try:
        relay.start()
        for check in (
            check_largest_day,
            check_no_shows,
            check_remedies,
            check_stay_for_two,
            check_records_and_stop,
        ):
            began = time.monotonic()
            check(relay)
            print(f"{check.__name__} took {time.monotonic() - began:.1f} s")
    finally:
        relay.kill()


main()
