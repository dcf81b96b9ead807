#!/usr/bin/env python3
"""When Chromium restarts its graphics, it wipes every canvas. The picture has to come back."""
from chromium import expect_soon, fresh_browser, save_of

# Reading from a copy leaves the page's own canvas as the browser set it up.
PIXELS = """
    const canvas = document.querySelector('#roadside')
    const pen = new OffscreenCanvas(canvas.width, canvas.height).getContext('2d')
    pen.drawImage(canvas, 0, 0)
    const glass = cell => {
        const [box, all] = [cell.getBoundingClientRect(), canvas.getBoundingClientRect()]
        const [x, y] = [box.x - all.x + 0.2 * box.width, box.y - all.y + 0.2 * box.height]
        return pen.getImageData(x, y, 0.5 * box.width, 0.5 * box.height).data
    }
    const cells = [...document.querySelectorAll('.cell')]
"""

# Snow makes a screen grainy, and static also takes all its color.
LOOKS = """
    return cells.map(glass).map(data => {
        let grainy = 0, vivid = 0
        for (let i = 4; i < data.length; i += 4) {
            const color = data.slice(i, i + 3)
            grainy += Math.abs(data[i + 1] - data[i - 3]) > 4
            vivid += Math.max(...color) - Math.min(...color) > 20
        }
        if (grainy < data.length / 4 * 0.4) return vivid ? 'clear' : 'blank'
        return vivid ? 'snowy' : 'static'
    })
"""

CHECKSUM = """
    const { data } = pen.getImageData(0, 0, canvas.width, canvas.height)
    return data.reduce((sum, byte) => (sum * 31 + byte) | 0, 0)
"""


def read(browser, script):
    return browser.evaluate(f"(() => {{ {PIXELS} {script} }})()")


def set_motion(browser, motion):
    features = [{"name": "prefers-reduced-motion", "value": motion}]
    browser.call("Emulation.setEmulatedMedia", features=features)


def restart_graphics(browser):
    browser.evaluate("""
        window.isBack = false
        document.querySelector('#roadside').oncontextrestored = () => window.isBack = true
    """)
    browser.call("Browser.crashGpuProcess")
    expect_soon(lambda: browser.evaluate("isBack"), True)


def snow_and_static_come_back(motion):
    with fresh_browser() as browser:
        set_motion(browser, motion)
        browser.open_game(save_of([{}, {"signal": 70}, {}, {"signal": 100}, {}, {}]))
        looks = ["clear", "snowy", "snowy", "static", "static", "static"]
        expect_soon(lambda: read(browser, LOOKS), looks)
        for _ in range(2):
            restart_graphics(browser)
            expect_soon(lambda: read(browser, LOOKS), looks, seconds=5)
            assert browser.texts(".total dd") == ["$16"]


def steady_checksum(browser):
    sums = []

    def is_steady():
        browser.evaluate("new Promise(requestAnimationFrame)")
        sums.append(read(browser, CHECKSUM))
        return sums[-3:] == sums[-1:] * 3

    expect_soon(is_steady, True)
    return sums[-1]


# With less motion the scene stands still, so whatever a restart takes from it shows as a change.
def every_pixel_comes_back(tape):
    kinds = ["power", "tube", "sweep", "signal"]
    faults = [{kind: wear} for kind in kinds for wear in [70, 100]]
    with fresh_browser() as browser:
        set_motion(browser, "reduce")
        browser.open_game(save_of([{}] + faults, frame="tower", columns=5))
        browser.evaluate(f"""
            document.querySelector('#tab-cable').click()
            const picker = document.querySelector('select')
            picker.value = '{tape}'
            picker.dispatchEvent(new Event('change', {{ bubbles: true }}))
        """)
        before = steady_checksum(browser)
        restart_graphics(browser)
        expect_soon(lambda: read(browser, CHECKSUM), before, seconds=5)
        return before


snow_and_static_come_back("no-preference")
snow_and_static_come_back("reduce")
scenes = {every_pixel_comes_back(tape) for tape in ["aquarium", "drive", "moonshot", "cat"]}
assert len(scenes) == 4, "a tape wasn't played"
