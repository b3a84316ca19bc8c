"""Reads the text and the web page into one form, as a parent would read them. It's for the scripts.

Each reader accounts for all of its input, so a stray line, such as an answer on a slip, is an error.
"""
import html
import re
from collections import namedtuple

Printout = namedtuple("Printout", "title warnings trails instructions stations slips")
Trail = namedtuple("Trail", "heading rows")  # A row is a time and a place.
Station = namedtuple("Station", "directions envelopes take_out")  # That last has labels.
Envelope = namedtuple("Envelope", "label answer riddle")  # A riddle is a tuple of lines.
Slip = namedtuple("Slip", "label riddle footer")

TIMES_NOTE = "The times say when each team should arrive, in minutes and seconds."
LINE_BREAK = r"(?<!\d) / | / (?!\d)"  # The page's walk has each riddle on one line, as it was typed.


def whole(pattern, text):
    match = re.fullmatch(pattern, text)
    assert match, f"{text!r} doesn't match {pattern!r}"
    return match.groups("")


def each(pattern, text):
    """Returns the groups of each match, where the matches make up the whole text."""
    left_over = re.sub(pattern, "", text)
    assert not left_over, f"{left_over!r} doesn't match {pattern!r}"
    return re.findall(pattern, text)


def wording(is_repair):
    """Returns the walk's heading, and what's before and after a new envelope's label."""
    return ("Repair walk", "Add ", ", which leads to ") if is_repair else ("Setup walk", "", " leads to ")


def read_text(text, is_repair=False):
    def unwrap(lines):
        return " ".join(lines.split())

    def read_station(directions, items):
        take_out, items = whole(r"((?:   \[ \] Take out .+\n)*)((?s:.*))", items)
        item = rf"   \[ \] {add}(.+){leads_to}(.+):\n((?: {{9}}.+\n)+)"
        return Station(directions, [
            Envelope(label, answer, tuple(each(r" {9}(.+)\n", lines)))
            for label, answer, lines in each(item, items)
        ], each(r"   \[ \] Take out (.+)\n", take_out))

    heading, add, leads_to = wording(is_repair)
    cut = "- " * 38 + "-\n"
    title, warnings, trails, instructions, walk, slips = whole(
        r"(?s)([^\n]+)\n=+\n(?:\nGood to know\n-+\n(.+?))?"
        rf"\nTrails\n-+\n{TIMES_NOTE}\n(.+)"
        rf"\n{heading}\n-+\n((?:[^\n]+\n)+)(.*?)"
        rf"(?:\nClue slips\n-+\n\n{cut}(.+))?",
        text,
    )
    stations = each(r"\n(\d+)\. (.+)\n((?: .+\n)*)", walk)
    assert [int(number) for number, _, _ in stations] == list(range(1, len(stations) + 1))
    return Printout(
        title,
        [unwrap(warning) for warning in each(r"- (.+\n(?:  .+\n)*)", warnings)],
        [
            Trail(heading, each(r" +(\S+)  (.+)\n", rows))
            for heading, rows in each(r"\n(.+)\n((?: .+\n)+)", trails)
        ],
        unwrap(instructions),
        [read_station(directions, items) for _, directions, items in stations],
        [
            Slip(label, tuple(each(r" {6}(.+)\n", lines)), footer)
            for label, lines, footer in each(rf"  (.+)\n\n((?: .+\n)+)\n  \((.+)\)\n{cut}", slips)
        ],
    )


def read_page(page, is_repair=False):
    def read_station(directions, items):
        take_out, items = whole(r"((?:<li>Take out [^<>]+</li>)*)(.*)", items)
        item = rf"<li>{add}{words}{leads_to}{words}: <i>{words}</i></li>"
        return Station(plain(directions), [
            Envelope(plain(label), plain(answer), tuple(re.split(LINE_BREAK, plain(riddle))))
            for label, answer, riddle in each(item, items)
        ], [plain(label) for label in each(rf"<li>Take out {words}</li>", take_out)])

    heading, add, leads_to = wording(is_repair)
    plain, words = html.unescape, "([^<>]+)"
    tab_title, title, warnings, trails, instructions, walk, slips = whole(
        rf'<!doctype html><meta charset="utf-8"><title>{words}</title><style>[^<]+</style>'
        rf"<h1>{words}</h1>(?:<h2>Good to know</h2><ul>(.+?)</ul>)?"
        rf'<h2>Trails</h2><p>{TIMES_NOTE}</p><div class="trails">(.+)</div>'
        rf'<h2 class="page">{heading}</h2>((?:<p>[^<>]+</p>)+)<ol>(.*)</ol>'
        r'(?:<h2 class="page">Clue slips</h2>(.+))?',
        page.replace("\n", "").replace("'", '"'),
    )
    assert tab_title == title
    row = rf'<tr><td class="time">{words}</td><td>{words}</td></tr>'
    trail = rf'<div class="trail"><h3>{words}</h3><table>(.+?)</table></div>'
    station = rf'<li(?: class="station")?><p class="directions">{words}</p>(?:<ul>(.+?)</ul>)?</li>'
    slip = (
        rf'<div class="slip"><h3>{words}</h3><div class="riddle">(.+?)</div>'
        rf"<footer>{words}</footer></div>"
    )
    return Printout(
        plain(title),
        [plain(warning) for warning in each(rf"<li>{words}</li>", warnings)],
        [
            Trail(plain(heading), [(time, plain(place)) for time, place in each(row, rows)])
            for heading, rows in each(trail, trails)
        ],
        plain(" ".join(each(rf"<p>{words}</p>", instructions))),
        [read_station(directions, items) for directions, items in each(station, walk)],
        [
            Slip(plain(label), tuple(map(plain, each(rf"<div>{words}</div>", lines))), plain(footer))
            for label, lines, footer in each(slip, slips)
        ],
    )
