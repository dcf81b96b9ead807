#!/usr/bin/env python3
"""A move that's made five seconds before the browser is killed has to be there on reopening."""
import time

from chromium import expect_soon, fresh_browser


def morning(browser):
    return browser.texts("#night, #cash, .tray")


def play_shows(browser, count):
    for _ in range(count):
        browser.click("Open for the night")
        time.sleep(1)
        browser.click("Skip to morning")
        time.sleep(1)


def expect_to_outlast_a_kill(browser, seconds):
    before = morning(browser)
    time.sleep(seconds)
    browser.kill()
    browser.start()
    browser.visit()
    expect_soon(lambda: morning(browser), before, seconds=10)


# Chromium writes a site's first texts to disk after five seconds, and later ones up to a minute on.
def shows_and_starting_over_are_kept():
    with fresh_browser() as browser:
        browser.visit()
        time.sleep(3)
        play_shows(browser, 3)
        assert morning(browser)[:2] == ["Night 4", "Cash: $73"]
        expect_to_outlast_a_kill(browser, 4)

        time.sleep(6)
        browser.click("New game")
        browser.click("Start over")
        expect_soon(lambda: morning(browser)[:2], ["Night 1", "Cash: $40"])
        expect_to_outlast_a_kill(browser, 5)


shows_and_starting_over_are_kept()
