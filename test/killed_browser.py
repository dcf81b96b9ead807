#!/usr/bin/env python3
"""A move that's made five seconds before the browser is killed has to be there on reopening."""
import time
from concurrent.futures import ThreadPoolExecutor

from chromium import expect_soon, fresh_browser

# Opens for the night as soon as there's a button to press.
PRESS_AT_ONCE = """
    const watcher = new MutationObserver(() => {
        const button = document.querySelector('.box-office .primary')
        if (!button) return
        watcher.disconnect()
        window.pressedOn = document.querySelector('#night').textContent
        button.click()
    })
    watcher.observe(document, { childList: true, subtree: true })
"""


def visit(browser, script):
    browser.call("Page.enable")
    browser.call("Page.addScriptToEvaluateOnNewDocument", source=script)
    browser.visit()


def morning(browser):
    return browser.texts("#night, #cash, .tray")


# The last show opened two seconds before this returns.
def play_shows(browser, count):
    for _ in range(count):
        browser.click("Open for the night")
        time.sleep(1)
        browser.click("Skip to morning")
        time.sleep(1)


def expect_to_outlast_a_kill(browser, seconds, on_reopening=""):
    before = morning(browser)
    time.sleep(seconds)
    browser.kill()
    browser.start()
    visit(browser, on_reopening)
    expect_soon(lambda: morning(browser), before, seconds=10)


# Chromium writes a site's first texts to disk after five seconds, and later ones up to a minute on.
def shows_and_starting_over_are_kept():
    with fresh_browser() as browser:
        browser.visit()
        time.sleep(3)
        play_shows(browser, 3)
        assert morning(browser)[:2] == ["Night 4", "Cash: $73"]
        expect_to_outlast_a_kill(browser, 3)

        time.sleep(6)
        browser.click("New game")
        browser.click("Start over")
        expect_soon(lambda: morning(browser)[:2], ["Night 1", "Cash: $40"])
        expect_to_outlast_a_kill(browser, 5)


def a_press_before_the_backup_is_read_is_kept():
    with fresh_browser() as browser:
        visit(browser, PRESS_AT_ONCE)
        browser.click("Skip to morning")
        expect_soon(lambda: morning(browser)[:2], ["Night 2", "Cash: $51"])
        expect_to_outlast_a_kill(browser, 5)


def a_press_on_the_old_game_replaces_nothing():
    with fresh_browser() as browser:
        browser.visit()
        time.sleep(8)
        play_shows(browser, 2)
        expect_to_outlast_a_kill(browser, 3, on_reopening=PRESS_AT_ONCE)
        assert browser.evaluate("pressedOn") == "Night 1"


# These mostly wait, and each has a browser of its own.
with ThreadPoolExecutor() as pool:
    runs = [
        pool.submit(shows_and_starting_over_are_kept),
        pool.submit(a_press_before_the_backup_is_read_is_kept),
        pool.submit(a_press_on_the_old_game_replaces_nothing),
    ]
    for run in runs:
        run.result()
