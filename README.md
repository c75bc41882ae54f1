# Around the World by Timetable

An HTTP service for a real-time travel race over invented trains and ferries.
