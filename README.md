# Wildlife flight count debrief
A TCP dialogue that takes aerial observers through their survey strips, corrects herd guesses from
photographs, and estimates animal numbers.

    stet build
    tmp/main --listen 127.0.0.1:7070 --data data
