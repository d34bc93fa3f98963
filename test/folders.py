"""A helper for the scripts."""
import atexit
import os
import subprocess
import tempfile


def enter_open_folder():
    """Moves to a new folder that anyone can pass, since the one that a script starts in is private."""
    folder = tempfile.mkdtemp(prefix="open-only.", dir="/tmp")
    atexit.register(subprocess.run, ["rm", "-rf", folder], check=True)
    os.chmod(folder, 0o711)
    os.chdir(folder)
