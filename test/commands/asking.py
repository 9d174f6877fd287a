# Shared by the Python commands here.
import os


def ask(request):
    """Sends a request, and prints the answer, as in prelude.sh."""
    os.write(3, f"{request}\n".encode())
    os.write(1, os.read(4, 99))
