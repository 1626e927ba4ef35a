#!/usr/bin/env -S python3 -B
"""With larger text, the map can still be read, and the café can still be played."""
from chromium import open_tab, serve

# These have each layout and each shape of map, at about its least room and with room to spare.
WINDOWS = [
    (320, 568), (390, 800), (600, 1500), (568, 320), (844, 390), (900, 530), (768, 1024), (959, 1100),
    (960, 500), (960, 700), (1024, 700), (1024, 1300), (1366, 625), (1440, 900), (1920, 1080), (2560, 1400),
]


def begin_afresh(tab, address):
    tab.run("localStorage.clear()")
    tab.visit(address)
    tab.wait_until('document.querySelector(".map")')


def name_height(tab, name):
    return tab.run(f"""[...document.querySelectorAll(".part-name")]
        .find(it => it.textContent == "{name}").getBoundingClientRect().height""")


def play_monday(tab, address):
    for width, height, least in [(1366, 625, 14), (1024, 700, 11)]:
        for font_size in [20, 24]:
            print(f"Monday at {width} by {height}, with a font size of {font_size}", flush=True)
            begin_afresh(tab, address)
            tab.resize(width, height, font_size)
            size = name_height(tab, "Bridge Street")
            assert size >= least, f"Bridge Street is {size:.1f} pixels high"

            tab.feed("the stubborn goose", "Bram")
            assert len(tab.reach(".gauge b")) == 3
            assert tab.texts(".gauge b") == ["0%", "200%", "200%"]
            tab.click(".closing")
            assert tab.texts(".gazette h2") == ["Toast Does Some Good, Experts Concede"]


# A name's height is rounded to whole pixels, so this goes by the size that its letters are drawn at.
def letter_sizes(tab):
    return tab.run("""[...document.querySelectorAll(".map text")]
        .map(it => parseFloat(getComputedStyle(it).fontSize) * it.getScreenCTM().a)""")


def try_every_window(tab, font_sizes):
    for width, height in WINDOWS:
        tab.resize(width, height)
        usual = letter_sizes(tab)
        assert usual
        for font_size in font_sizes:
            where = f"at {width} by {height}, with a font size of {font_size}"
            tab.resize(width, height, font_size)
            for size, least in zip(letter_sizes(tab), usual, strict=True):
                assert size >= least, f"a name shrinks from {least:.2f} to {size:.2f} {where}"
            spare = tab.run("document.documentElement.clientWidth - document.documentElement.scrollWidth")
            assert spare == 0, f"the page is too wide {where}"
            tab.reach("button:enabled, [role=tab], [role=button], .gauge b, .ledger small, .legend b", where)


def try_quiet_and_crowded_days(tab, address):
    begin_afresh(tab, address)
    try_every_window(tab, [17, 20, 24])

    # An order, a full rack and a long hint all take room.
    tab.resize(1366, 768)
    tab.click(".today button:first-child")
    tab.click(".calendar li:nth-child(3) .day-card")
    for trouble in ["the traffic jam", "the stubborn goose", "the runaway carousel"]:
        tab.click(f'[aria-label="Scrape off {trouble}"]')
    tab.click("[data-seat=bram]")
    tab.click(".life-card button")
    assert len(tab.texts(".slice, .today .order")) == 4 and "whispers" in tab.texts(".notice")[0]
    try_every_window(tab, [18, 24])


with serve() as host, open_tab() as tab:
    tab.visit(host.address)
    try_quiet_and_crowded_days(tab, host.address)
    play_monday(tab, host.address)
