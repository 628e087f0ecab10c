#!/usr/bin/env python3
"""Sends the largest session that the limits allow through the built server, and then kills it."""
import json
import os
import subprocess
import time
import urllib.error
import urllib.request

token = ""
slowest = {}


def start():
    server = subprocess.Popen([os.environ["PROGRAM"]], stdout=subprocess.PIPE)
    assert server.stdout.readline(), "the server didn't start"
    return server


def call(label, method, path, body=None, status=200):
    is_json = isinstance(body, dict)
    request = urllib.request.Request(
        os.environ["URL"] + path,
        method=method,
        data=json.dumps(body, ensure_ascii=False, indent=4).encode() if is_json else body,
        headers={"Content-Type": "application/json" if is_json else "text/plain"},
    )
    if token:
        request.add_header("Authorization", f"Bearer {token}")

    began = time.monotonic()
    try:
        reply = urllib.request.urlopen(request, timeout=60)
    except urllib.error.HTTPError as refusal:
        reply = refusal
    content = reply.read()
    slowest[label] = max(slowest.get(label, (0, 0)), (time.monotonic() - began, len(content)))
    assert reply.status == status, (label, reply.status, content[:200])
    return json.loads(content) if "json" in reply.headers.get("Content-Type", "") else content


def furnish(session):
    """Defines 100 of each thing. Every sign is as long as a sign may be."""
    style = {
        "kind": "western",
        "names": [letter * 16 for letter in "CDEFGAB"],
        "sharp": "#" * 16, "flat": "b" * 16, "rest": "r" * 16, "hold": "\\" * 16,
        "octaves": {"up": '"' * 16, "down": "," * 16},
        "durations": [{"sign": f":{n:015}", "beats": f"{n}/28"} for n in range(1, 25)],
    }
    for n in range(100):
        narrow = {"lowest": "C4", "highest": "D4", "transposition": -48}
        call("define", "PUT", f"{session}/scales/s{n}", {"notes": "S R2 G3 P D2"}, 204)
        call("define", "PUT", f"{session}/styles/s{n}", style, 204)
        call("define", "PUT", f"{session}/instruments/i{n}", narrow, 204)
    call("define", "PUT", f"{session}/styles/extra", style, 409)


def longest_entry(title):
    """100 phrases and 2,000 notes, all outside the scale, over almost 10,000 one-beat cycles."""
    pair = ["C" * 16 + "#" * 16 + '"' * 16 * octaves + "(139/28)" for octaves in (4, 5)]
    phrases = [" ".join(pair * 10)] * 100
    return {"title": title, "scale": "s0", "style": "s0", "cycle": "1", "home": "C-1", "phrases": phrases}


def largest_scoring():
    """1,000 passages, which give every phrase to every instrument. Only i1's octaves are chosen."""
    passages = [{"from": first, "to": first + 9} for first in range(1, 100, 10)]
    instruments = {f"i{n}": passages for n in range(100)}
    return {**instruments, "i1": [{**passage, "octaves": 4} for passage in passages]}


server = start()
try:
    token = call("join", "POST", "/join", {"name": "ann", "password": "a long password"})["token"]
    opened = call("open", "POST", "/sessions", {"title": "Reel 1", "home": "C4"}, 201)
    session = f"/sessions/{opened['id']}"
    furnish(session)
    for n in range(100):
        entered = call("enter", "POST", f"{session}/melodies", longest_entry(f"Cue {n}"), 201)
        assert len(entered["outside_scale"]) == 2000
    call("enter", "POST", f"{session}/melodies", longest_entry("One more"), 409)
    melody = f"{session}/melodies/{entered['id']}"

    report = call("home", "PUT", f"{session}/home", {"home": "C9"})
    fits = [fit for listed in report["melodies"] for fit in listed["instruments"].values()]
    assert len(fits) == 100 * 100 and all(len(fit["still_unplayable"]) == 100 for fit in fits)
    assert call("fit", "GET", f"{session}/fit")["melodies"] == report["melodies"]
    assert call("fit", "GET", f"{session}/fit?from=C4") == report
    assert len(call("list", "GET", f"{session}/melodies")["melodies"]) == 100
    assert len(call("definitions", "GET", f"{session}/definitions")["styles"]) == 100
    assert call("correct", "PUT", melody, call("show", "GET", f"{melody}?style=s0"))["revision"] == 2
    call("delete scale", "DELETE", f"{session}/scales/s1", status=204)

    part = call("part", "GET", f"{melody}/parts/i0/s0")
    reading = call("read back", "POST", "/readings", part)
    notes = [note for phrase in reading["phrases"] for note in phrase["notes"]]
    flagged = {"beats": "139/28", "outside_scale": True, "unplayable": True}
    assert notes == [{"sounds": sounds, **flagged} for sounds in ("C#18", "C#19")] * 1000

    retake = call("retake", "GET", f"{melody}/parts/i0/s0?cycles=1-9929")
    assert retake == part.replace(b"Length:", b"Retake: cycles 1 to 9929 of 9929\nLength:")
    assert call("read back", "POST", "/readings", retake) == reading
    assert "9929 cycles" in call("retake", "GET", f"{melody}/parts/i0/s0?cycles=9930", status=400)["message"]

    # Each of these starts in a held note. The second is the melody's short last cycle.
    for cycles, count, beats, lost in [("2-9929", 2000, "111/28", "1 beat"), ("9929", 1, "4/7", "123/28 beats")]:
        retake = call("retake", "GET", f"{melody}/parts/i0/s0?cycles={cycles}")
        reading = call("read back", "POST", "/readings", retake)
        kept = [note for phrase in reading["phrases"] for note in phrase["notes"]]
        assert kept == [{**notes[-count], "beats": beats}] + notes[2001 - count:]
        assert retake.count(b"\n! ") == retake.count(b"\n? ") == count
        assert retake.count(b"\n* ") == 1 and retake.endswith(f" began {lost} before the retake.\n".encode())

    retake = call("retake", "GET", f"{melody}/parts/i0/s0?cycles=2-9928")
    assert retake.count(b"\n* ") == 2 and retake.endswith(b" is held 4/7 beat after the retake.\n")
    call("read back", "POST", "/readings", retake)

    # This word is split before it's refused, and each of its characters becomes three.
    unknown = "\u0390" * 1_990_000
    heading = part[:part.index(b"[1]") + 4]
    assert call("split", "POST", "/readings", heading + unknown.encode(), 400)["error"] == "unknown_word"
    entry = {**longest_entry("Unknown"), "phrases": [unknown]}
    assert call("split", "POST", f"{session}/melodies", entry, 400)["error"] == "unknown_word"

    for listed in call("list", "GET", f"{session}/melodies")["melodies"]:
        scoring = {"revision": listed["revision"], "instruments": largest_scoring()}
        saved = call("score", "PUT", f"{session}/melodies/{listed['id']}/scoring", scoring)
        assert saved == {**scoring, "unplayed": []}
    scoring = call("scoring", "GET", f"{melody}/scoring")
    one_more = {**largest_scoring(), "i0": [{"from": n, "to": n} for n in range(1, 12)]}
    refusal = call("score", "PUT", f"{melody}/scoring", {**scoring, "instruments": one_more}, 400)
    assert refusal["error"] == "too_many_passages"
    assert call("scored home", "PUT", f"{session}/home", {"home": "C9"})["melodies"] == report["melodies"]
    assert call("scored fit", "GET", f"{session}/fit")["melodies"] == report["melodies"]
    call("delete instrument", "DELETE", f"{session}/instruments/i99", status=409)
    other = f"{session}/melodies/{report['melodies'][0]['id']}"
    assert call("correct", "PUT", other, call("show", "GET", f"{other}?style=s0"))["revision"] == 2

    reading = call("read back", "POST", "/readings", call("scored part", "GET", f"{melody}/parts/i1/s0"))
    notes = [note for phrase in reading["phrases"] for note in phrase["notes"]]
    assert notes == [{"sounds": sounds, **flagged} for sounds in ("C#22", "C#23")] * 1000

    server.kill()
    server.wait()
    server = start()
    assert call("part", "GET", f"{melody}/parts/i0/s0") == part, "the part changed in a restart"
    assert call("scoring", "GET", f"{melody}/scoring") == scoring, "the scoring changed in a restart"
    call("score", "PUT", f"{melody}/scoring", {**scoring, "instruments": {"i1": [{"from": 1, "to": 100}]}})
    reading = call("read back", "POST", "/readings", call("tacet part", "GET", f"{melody}/parts/i0/s0"))
    assert [phrase["tacet"] for phrase in reading["phrases"]] == [True] * 100
    call("delete scoring", "DELETE", f"{other}/scoring", status=204)
    call("delete melody", "DELETE", f"{melody}?revision=1", status=409)
    call("delete melody", "DELETE", f"{melody}?revision=2", status=204)
    call("delete session", "DELETE", session, status=204)

    server.terminate()
    assert server.wait(timeout=30) == 0, "the server didn't stop cleanly"
finally:
    server.kill()

for label, (seconds, size) in slowest.items():
    print(f"{label}: {seconds * 1000:.0f} ms, {size} bytes")
