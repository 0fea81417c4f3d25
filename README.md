# Lessons Between Power Cuts

A TCP server that schedules pupils' lesson downloads around their hours of electricity.
