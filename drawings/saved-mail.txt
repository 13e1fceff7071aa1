Subject: Re: Which knot is this?

Al wrote:
> +-------+
> |       |
> |   +---|---+
> |   |   |   |
> |   |   +---|---+
> |   |       |   |
> +---|-------+   |
>     |           |
>     +-----------+

It's a right-handed trefoil.

--
Bo
+---------+
| Room 12 |
+---------+
