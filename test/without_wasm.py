#!/usr/bin/env -S python3 -B
"""Where WebAssembly is off, the page says so, and leaves what's saved alone."""
import os
import pathlib
import tempfile

from chromium import open_tab, serve

SENTENCE = "Trouble on Toast needs WebAssembly, which this browser or this site has turned off."
OWN_POLICY = pathlib.Path(os.environ["SITE"], "policy.txt").read_text().strip()


def saved(tab):
    return tab.run("({ ...localStorage })")


def expect_sentence(tab, address, day):
    tab.visit(address)
    shown = tab.run("document.body.innerText").strip()
    assert shown == SENTENCE, f"the page shows {shown!r}"
    assert saved(tab) == day


def expect_cafe(tab, address):
    tab.visit(address)
    tab.wait_until('document.querySelector(".map")')
    assert "WebAssembly" not in tab.run("document.body.innerText")


with serve() as host, tempfile.TemporaryDirectory(ignore_cleanup_errors=True) as profile:
    with open_tab(profile=profile) as tab:
        expect_cafe(tab, host.address)
        tab.feed("the traffic jam", "Bram")
        day = saved(tab)

    with open_tab("--js-flags=--jitless", profile=profile) as tab:
        expect_sentence(tab, host.address, day)

    with open_tab(profile=profile) as tab:
        host.policy = OWN_POLICY.replace("'wasm-unsafe-eval'", "")
        expect_sentence(tab, host.address, day)

        host.policy = None
        expect_cafe(tab, host.address)
        assert tab.texts(".ledger small")[0] == "Bram: the rumor"
        tab.click("[aria-label=Scrapbook]")
        assert "1 of 44 episodes found" in tab.run("document.body.innerText").splitlines()
