# A helper for the real services that the scripts supervise.
import os
import socket


# Connects to this launch's health socket, or to the one at `address`.
def connect(address=None):
    notify = socket.socket(socket.AF_UNIX, socket.SOCK_DGRAM)
    notify.connect("\0" + (address or os.environ["NOTIFY_SOCKET"])[1:])
    return notify
