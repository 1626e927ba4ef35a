#!/usr/bin/env -S python3 -B
"""With larger text, the map can still be read, and the café can still be played."""
from chromium import open_tab, serve

# These have each layout and each shape of map, at about its least room and with room to spare.
WINDOWS = [
    (320, 568), (390, 800), (600, 1500), (568, 320), (844, 390), (900, 530), (768, 1024), (959, 1100),
    (960, 500), (960, 700), (1024, 700), (1024, 1300), (1366, 625), (1440, 900), (1920, 1080), (2560, 1400),
]

GUIDE, SCRAPBOOK = '[aria-label="How it works"]', '[aria-label="Scrapbook"]'
WEEK, CLOSE_UP = ".today button:first-child", ".closing"


def begin_afresh(tab, address):
    tab.run("localStorage.clear()")
    tab.visit(address)
    tab.wait_until('document.querySelector(".map")')


def fits_across(tab, selector):
    return tab.run(f'[...document.querySelectorAll("{selector}")].every(it => it.scrollWidth == it.clientWidth)')


def name_height(tab, name):
    return tab.run(f"""[...document.querySelectorAll(".part-name")]
        .find(it => it.textContent == "{name}").getBoundingClientRect().height""")


def fit_the_usual_text(tab, address):
    begin_afresh(tab, address)
    for width, height in [(1024, 700), (1366, 690), (1920, 900)]:
        tab.resize(width, height)
        assert tab.run("document.documentElement.scrollHeight") == height, f"it scrolls at {width} by {height}"


def play_monday(tab, address):
    for width, height, least in [(1366, 625, 14), (1024, 700, 11)]:
        for font_size in [20, 24]:
            begin_afresh(tab, address)
            tab.resize(width, height, font_size)
            size = name_height(tab, "Bridge Street")
            assert size >= least, f"Bridge Street is {size:.1f} pixels high at {width} by {height}"

            tab.feed("the stubborn goose", "Bram")
            assert len(tab.reach(".gauge b")) == 3
            assert tab.texts(".gauge b") == ["0%", "200%", "200%"]
            tab.click(CLOSE_UP)
            assert tab.texts(".gazette h2") == ["Toast Does Some Good, Experts Concede"]


# A name's height is rounded to whole pixels, so this goes by the size that its letters are drawn at.
def letter_sizes(tab):
    return tab.run("""[...document.querySelectorAll(".map text")]
        .map(it => parseFloat(getComputedStyle(it).fontSize) * it.getScreenCTM().a)""")


def try_every_window(tab, font_sizes):
    for width, height in WINDOWS:
        tab.resize(width, height)
        usual = letter_sizes(tab)
        assert usual
        for font_size in font_sizes:
            where = f"at {width} by {height}, with a font size of {font_size}"
            tab.resize(width, height, font_size)
            for size, least in zip(letter_sizes(tab), usual, strict=True):
                assert size >= least, f"a name shrinks from {least:.2f} to {size:.2f} {where}"
            assert fits_across(tab, "html"), f"the page is too wide {where}"
            tab.reach("button:enabled, [role=tab], [role=button], .gauge b, .ledger small, .legend b", where)


def try_quiet_and_crowded_days(tab, address):
    begin_afresh(tab, address)
    try_every_window(tab, [17, 20, 24])

    # An order, a full rack and a long hint all take room.
    tab.resize(1366, 768)
    tab.click(WEEK)
    tab.click(".calendar li:nth-child(3) .day-card")
    for trouble in ["the traffic jam", "the stubborn goose", "the runaway carousel"]:
        tab.click(f'[aria-label="Scrape off {trouble}"]')
    tab.click("[data-seat=bram]")
    tab.click(".life-card button")
    assert len(tab.texts(".slice, .today .order")) == 4 and "whispers" in tab.texts(".notice")[0]
    try_every_window(tab, [18, 24])


def ask_what_next(tab):
    for width, height in [(320, 568), (568, 320), (1366, 625)]:
        tab.resize(width, height, 24)
        tab.click(".today .ask")
        assert tab.run("""{
            const top = selector => document.querySelector(selector).getBoundingClientRect().top
            top(".notice") > -1 && top(".notice") + 60 < Math.min(top(".counter"), innerHeight)
        }"""), f"the cook's answer is out of sight at {width} by {height}"


def open_every_card_and_booklet(tab, address):
    begin_afresh(tab, address)
    for width, height in [(320, 568), (568, 320), (640, 700), (960, 500)]:
        where = f"at {width} by {height}"
        tab.resize(width, height, 24)
        for life in ["town", "odile", "bram", "tomas", "asha", "augustus", "nell"]:
            tab.run(f'document.querySelector("[data-seat={life}]").click()')
            tab.draw()
            tab.reach(".scene :is(button, [role=button], .gauge b)", where)
            assert fits_across(tab, "html, .life-card"), f"{life}'s card is too wide {where}"

        for opener in [GUIDE, SCRAPBOOK, WEEK, CLOSE_UP]:
            tab.click(opener)
            tab.reach("dialog button", where)
            assert fits_across(tab, "dialog"), f"what {opener} opens is too wide {where}"
            tab.run('document.querySelector("dialog").requestClose()')


with serve() as host, open_tab() as tab:
    tab.visit(host.address)
    fit_the_usual_text(tab, host.address)
    try_quiet_and_crowded_days(tab, host.address)
    ask_what_next(tab)
    open_every_card_and_booklet(tab, host.address)
    play_monday(tab, host.address)
