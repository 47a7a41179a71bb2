# function  metric           labels
countStart  playback_starts  device codec region
countError  playback_errors  device kind
