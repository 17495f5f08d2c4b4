#!/usr/bin/env python3
"""Runs the largest SVGs that `use` may make, and checks that larger ones are refused in seconds."""
import pathlib
import time

import selfdraw


def timed_run(body, prolog=""):
    started = time.monotonic()
    done = selfdraw.run(f"{prolog}<svg>{body}</svg>", "--frames", 36_000, "--plan", "--gap", 0)
    return done, time.monotonic() - started


def draws(name, body, pieces):
    done, seconds = timed_run(body)
    print(f"{name}: drawn in {seconds:.1f} s")
    assert done.returncode == 0 and done.stderr == "", f"{name}: {done.stderr}"
    assert selfdraw.Plan(done.stdout).draws_each_once(pieces), f"{name}: a piece is lost or repeated"


def refuses(name, body, message, prolog=""):
    done, seconds = timed_run(body, prolog)
    print(f"{name}: refused in {seconds:.1f} s")
    assert (done.returncode, done.stdout) == (1, "") and message in done.stderr, f"{name}: {done.stderr}"
    assert seconds < 20, f"{name}: too slow"  # It takes under a second on a quiet machine.


def doubled(leaf, times):
    twice = '<g id="n{0}"><use href="#n{1}" x=".1"/><use href="#n{1}" transform="rotate(7)"/></g>'
    levels = "".join(twice.format(level + 1, level) for level in range(times))
    return f'<defs><g id="n0">{leaf}</g>{levels}</defs><use href="#n{times}"/>'


zigzags = f'<defs><path id="row" d="m0 0{" 1 1 1-1" * 500}"/></defs>'
zigzags += "".join(f'<use href="#row" y="{3 * row}"/>' for row in range(1000))
draws("a million pieces", zigzags, 1_000_000)
refuses("a million pieces and one", zigzags + "<line/>", "over a million")

# The svg, the defs and the line are 3 elements, and each copy is 757 with its use.
empty_groups = f'<defs><g id="a">{"<g/>" * 755}</g></defs><line x2="1"/>' + '<use href="#a"/>' * 1321
draws("a million elements", empty_groups, 1)
refuses("a million elements and one", empty_groups + "<g/>", "over a million")

for leaf in ["", '<circle r="1"/>', "<text/>", f'<path style="{"a:b;" * 50_000}" d="{"M0 0" * 50_000}"/>']:
    refuses(f"2^100 copies of {leaf[:8] or 'nothing'}", doubled(leaf, 100), "over a million")

chain = "".join(f'<use id="n{link}" href="#n{link + 1}"/>' for link in range(200_000))
draws("a long chain of copies", f'<use href="#n0"/><defs>{chain}<line id="n200000"/></defs>', 1)
refuses("a long ring of copies", f'{chain}<use id="n200000" href="#n0"/>', "back to itself")
draws("deep groups", '<g xmlns:a="urn:a" transform="rotate(1)">' * 200_000 + "<line/>" + "</g>" * 200_000, 1)

laughs = "".join(f'<!ENTITY e{level + 1} "{f"&e{level};" * 10}">' for level in range(20))
refuses("10^20 entities", "&e20;", "over 10 MB", prolog=f'<!DOCTYPE svg [<!ENTITY e0 "">{laughs}]>')

pathlib.Path("other.svg").write_text('<svg><line id="a" x2="1"/></svg>')
refuses("a copy from another file", '<use href="other.svg#a"/>', "nothing in this file")
refuses("another file's text", "&other;", "broken XML", prolog='<!DOCTYPE svg [<!ENTITY other SYSTEM "other.svg">]>')
