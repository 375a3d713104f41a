# Where the Time Went

A profile server. A viewer uploads stack samples over TCP, as lines of JSON.

    stet build
    tmp/main --port 7070
