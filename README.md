# Ferry Across the Soup
A TCP server for the cooperative crossing puzzle that SPEC.md describes.

    stet build
    tmp/main --listen 127.0.0.1:9000
