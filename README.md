# Wind Tunnel Run Sheet

A TCP server for a shared list of wind tunnel runs.

    stet build
    tmp/main --listen 127.0.0.1:7000 --data data
