#!/usr/bin/env -S python3 -B
"""Where WebAssembly is off, the page says so, and leaves what's saved alone."""
import os
import pathlib
import tempfile

from chromium import open_tab, serve

SENTENCE = "Trouble on Toast needs WebAssembly, which this browser or this site has turned off."

# Each allows WebAssembly. All but the site's own forbid any script that's written in the page itself.
POLICIES = [
    pathlib.Path(os.environ["SITE"], "policy.txt").read_text().strip(),
    "script-src 'self' 'wasm-unsafe-eval'",
    "default-src 'self' 'wasm-unsafe-eval'; require-trusted-types-for 'script'",
]


def saved(tab):
    return tab.run("({ ...localStorage })")


def expect_sentence(tab, host, day):
    tab.visit(host.address)
    shown = tab.run("document.body.innerText").strip()
    assert shown == SENTENCE, f"the page shows {shown!r} under the policy {host.policy}"
    assert saved(tab) == day


def expect_no_sentence_yet(tab):
    assert tab.run("has_had_sentence") is False


def expect_cafe(tab, address):
    tab.visit(address)
    tab.wait_until('document.querySelector(".map")')
    expect_no_sentence_yet(tab)


# This sees each change to the page from its first byte on, however briefly the sentence is there.
def watch_for_sentence(tab):
    tab.send("Page.addScriptToEvaluateOnNewDocument", source="""
        var has_had_sentence = false
        new MutationObserver(() => has_had_sentence ||= /needs WebAssembly/.test(document.body?.textContent))
            .observe(document, { subtree: true, childList: true, characterData: true })""")


with serve() as host, tempfile.TemporaryDirectory(ignore_cleanup_errors=True) as profile:
    with open_tab(profile=profile) as tab:
        watch_for_sentence(tab)
        expect_cafe(tab, host.address)
        tab.feed("the traffic jam", "Bram")
        day = saved(tab)

    with open_tab("--js-flags=--jitless", profile=profile) as tab:
        for host.policy in [None] + POLICIES:
            expect_sentence(tab, host, day)

    with open_tab(profile=profile) as tab:
        watch_for_sentence(tab)
        for policy in POLICIES:
            host.policy = policy.replace("'wasm-unsafe-eval'", "")
            expect_sentence(tab, host, day)
            host.policy = policy
            expect_cafe(tab, host.address)

        host.policy = None
        expect_cafe(tab, host.address)
        assert tab.texts(".ledger small")[0] == "Bram: the rumor"
        tab.click("[aria-label=Scrapbook]")
        assert "1 of 44 episodes found" in tab.run("document.body.innerText").splitlines()

        # A café that doesn't open for some other reason mustn't blame WebAssembly.
        tab.send("Network.enable")
        tab.send("Network.setBlockedURLs", urls=["*/assets/*"])
        tab.visit(host.address)
        assert not tab.texts(".map")
        expect_no_sentence_yet(tab)
