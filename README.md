# Script Debugging Sessions

A debugging server for a tiny script language. It speaks one JSON object per line over TCP.

    stet build
    tmp/main --listen 127.0.0.1:4711
