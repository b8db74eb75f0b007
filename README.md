# fcall

Lets scripts call one another through request and reply files in a shared folder.
