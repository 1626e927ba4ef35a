#!/usr/bin/env -S python3 -B
"""With larger text, the map can still be read, and the café can still be played."""
from chromium import open_tab, serve


def name_height(tab, name):
    return tab.run(f"""[...document.querySelectorAll(".part-name")]
        .find(it => it.textContent == "{name}").getBoundingClientRect().height""")


def play_monday(tab, address):
    for width, height, least in [(1366, 625, 14), (1024, 700, 11)]:
        for font_size in [20, 24]:
            print(f"Monday at {width} by {height}, with a font size of {font_size}", flush=True)
            tab.run("localStorage.clear()")
            tab.visit(address)
            tab.wait_until('document.querySelector(".map")')
            tab.resize(width, height, font_size)
            size = name_height(tab, "Bridge Street")
            assert size >= least, f"Bridge Street is {size:.1f} pixels high"

            tab.feed("the stubborn goose", "Bram")
            assert len(tab.reach(".gauge b")) == 3
            assert tab.texts(".gauge b") == ["0%", "200%", "200%"]
            tab.click(".closing")
            assert tab.texts(".gazette h2") == ["Toast Does Some Good, Experts Concede"]


with serve() as host, open_tab() as tab:
    tab.visit(host.address)
    play_monday(tab, host.address)
