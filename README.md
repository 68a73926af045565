# When Old Forms Stop Circulating

An HTTP download service that remembers how long it has allowed outside caches to keep each file,
and calculates when a replacement will have reached everyone.
