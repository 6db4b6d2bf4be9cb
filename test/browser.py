# Runs a page in Chromium, for the scripts that check what a reader sees.
import html
import json
import os
import re
import shutil
import subprocess
import sys


def answer_of(page):
    """Returns the JSON that a page's script leaves as its body, or skips the calling script."""
    program = shutil.which("chromium") or shutil.which("chromium-browser")
    if program is None:
        with open(os.environ["SKIP_FILE"], "w") as reason:
            reason.write("Chromium isn't installed")
        sys.exit(0)

    url = "file://" + os.path.abspath(page)
    flags = ["--headless", "--no-sandbox", "--allow-file-access-from-files"]
    shown = subprocess.run(
        [program, *flags, "--user-data-dir=profile", "--dump-dom", url],
        check=True, capture_output=True, text=True, timeout=120,
    ).stdout
    return json.loads(html.unescape(re.search("<body.*?>(.*)</body>", shown, re.S)[1]))
