"""Asks Chromium how pages look."""
import html
import json
import os
import pathlib
import re
import shutil
import subprocess
import sys

COMMAND = ["chromium", "--headless", "--no-sandbox", f"--user-data-dir={os.getcwd()}/profile"]


def skip_if_missing():
    if not shutil.which("chromium"):
        pathlib.Path(os.environ["SKIP_FILE"]).write_text("Chromium isn't installed")
        sys.exit()


def evaluate(script, body=""):
    """Returns what the script returns, on a web page that has this body."""
    pathlib.Path("page.html").write_text(
        f"<meta charset='utf-8'><body>{body}<script>"
        f"document.body.textContent = JSON.stringify((() => {{{script}}})())</script>", "utf-8")
    page = subprocess.run([*COMMAND, "--dump-dom", "page.html"],
                          check=True, capture_output=True, encoding="utf-8").stdout
    return json.loads(html.unescape(re.search("<body>(.*)</body>", page, re.S)[1]))
